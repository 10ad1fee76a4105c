import widgets/tooltips
import ./lulls { Lulls }
import ./sets { Sets }
import ./overview { Overview }
import ./controls { Controls }
import ./habit_table { Habits }
import ./launch_panel { LaunchPanel }

view Page() {
  <main>
    <header class="masthead">
      <hgroup>
        <h1>"Wave Sets and Lulls"</h1>
        <p>
          "Big waves come in groups. How often is the gap between them long enough to launch a kayak?"
        </p>
      </hgroup>
    </header>
    <Controls/>
    <Overview/>
    <LaunchPanel/>
    <Habits/>
    <div class="pair"><Lulls/><Sets/></div>
    <tooltips.Tooltips/>
  </main>
}
