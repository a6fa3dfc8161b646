// The one line of words under the lobby. A report of what was just done covers the concierge's
// advice, which shows again once the report is forgotten.
import ./words

// A jam's own report is drawn in red. Its loop can stay marked under other words.
pub data Line { text: Text = "", is_about_jam: Bool = false }

pub type Caption { report: Line = Line {}, advice: Text = "" }

pub fn Caption.new() -> Caption { Caption {} }

pub fn Caption.tell(edit self, take text: Text, is_about_jam: Bool = false) {
  @report = Line { text, is_about_jam }
}

// New advice is seen at once.
pub fn Caption.advise(edit self, take text: Text) {
  @forget_report()
  @advice = text
}

pub fn Caption.forget_report(edit self) { @report = Line {} }
pub fn Caption.forget_advice(edit self) { @advice = "" }

pub fn Caption.line(self, is_finding_way_back: Bool) -> Line {
  if not @report.text.is_empty() { return @report }
  Line { text: if is_finding_way_back { words.thinking } else { @advice } }
}
