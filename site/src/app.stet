import widgets/tooltips
import ./chart/frame
import ./chart/surf { Axis, Surf }
import ./controls { Controls }
import ./session

view Page() {
  live shown = frame.around(900.0, session.sea.record.readings_in(300), session.sea.size())

  <main>
    <header class="masthead">
      <hgroup>
        <h1>"Wave Sets and Lulls"</h1>
        <p>
          "Big waves come in groups. How often is the gap between them long enough to launch a kayak?"
        </p>
      </hgroup>
    </header>
    <Controls/>
    <section class="panel">
      <Surf frame={@shown}/>
      <Axis frame={@shown}/>
    </section>
    <tooltips.Tooltips/>
  </main>
}
