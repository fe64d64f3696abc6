// A calculator for lighting a stage from the front with a few lamps.
import icons { Icon }
import ./state
import ./views/controls { Controls }
import ./views/figure { Stripes }
import ./views/front { Front }
import ./views/graph { Graph }
import ./views/overhead { Overhead }
import ./views/sheet { Sheet }
import ./views/side { Side }
import ./views/verdict { Verdict }

view Page() {
  <div class="page dark">
    <header class="masthead">
      <h1><Icon name={icons.spotlight}/>"Pools of Stage Light"</h1>
    </header>
    <Controls/>
    <main>
      <Verdict plan={state.plan}/>
      <div class="figures">
        <Front plan={state.plan} scene={state.scene}/>
        <Overhead plan={state.plan} scene={state.scene}/>
        <Graph plan={state.plan} actor_spot={state.actor_spot}/>
        <Side setup={state.setup} scene={state.scene}/>
      </div>
      <Sheet plan={state.plan}/>
    </main>
    <Stripes/>
  </div>
}
