import icons { Icon }
import widgets/tooltips
import ./controls { Controls }
import ./game
import ./habit_table { Habits }
import ./launch_panel { LaunchPanel }
import ./lulls { Lulls }
import ./method { Method }
import ./overview { Overview }
import ./part_panel { PartPanel }
import ./practice { Practice }
import ./sets { Sets }

view Page() {
  <main>
    <header class="masthead">
      <hgroup>
        <h1>"Wave Sets and Lulls"</h1>
        <p>
          "Big waves come in groups. How often is the gap between them long enough to launch a kayak?"
        </p>
      </hgroup>
      <button class="primary" on.click={game.begin()}>
        <Icon name={icons.kayak}/>"Practise launching"
      </button>
    </header>
    <Controls/>
    <Overview/>
    <LaunchPanel/>
    <PartPanel/>
    <Habits/>
    <div class="pair"><Lulls/><Sets/></div>
    <Method/>
    if game.is_open { <Practice/> }
    <tooltips.Tooltips/>
  </main>
}
