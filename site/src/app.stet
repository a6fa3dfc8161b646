// The Revolving Hotel: a puzzle of interlocking revolving doors.
import ./directory { Directory }
import ./keys
import ./stage { Stage }

view Page() {
  <div class="hotel dark" on.keydown={keys.press(event)}>
    <header class="marquee">
      <h1><small>"The"</small>" Revolving Hotel"</h1>
    </header>
    <main><Stage/></main>
    <aside><Directory/></aside>
  </div>
}
