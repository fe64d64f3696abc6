// A calculator for lighting a stage from the front with a few lamps.
import icons { Icon }
import widgets/tabs
import widgets/toasts
import widgets/tooltips
import ./rules/rig
import ./rules/setup
import ./state
import ./views/controls { Controls }
import ./views/figure { Stripes }
import ./views/front { Front }
import ./views/graph { Graph }
import ./views/halls { Halls }
import ./views/overhead { Overhead }
import ./views/sheet { Sheet }
import ./views/side { Side }
import ./views/verdict { Verdict }
import ./words

view Page() {
  <div class="page dark">
    <header class="masthead">
      <h1><Icon name={icons.spotlight}/>"Pools of Stage Light"</h1>
      <Halls/>
      <p>"Measure the hall, and see where the lamps go."</p>
    </header>
    <tabs.Panel id="halls" class="desk">
      <Controls/>
      <main>
        <Verdict plan={state.plan}/>
        <div class="figures">
          <Front plan={state.plan} scene={state.scene}/>
          <Overhead plan={state.plan} scene={state.scene}/>
          <Graph plan={state.plan} actor_spot={state.actor_spot}/>
          <Side setup={state.setup} scene={state.scene}/>
        </div>
        <Sheet plan={state.plan}/>
        <Assumptions/>
      </main>
    </tabs.Panel>
    <Stripes/>
    <toasts.ToastList/>
    <tooltips.Tooltips/>
  </div>
}

view Assumptions() {
  <details class="assumptions">
    <summary>"How this is worked out"</summary>
    <ul>
      <li>
        "Light is judged at every centimeter of the actors’ line, on a face at face height that looks out at the audience. A stretch is dark if the beams give it less than a face needs."
      </li>
      <li>
        "The beam angle is the whole width of the cone, out to where the light has faded to half. Spill beyond that is never counted, since some lamps have next to none."
      </li>
      <li>
        "Brightness is the lumens that come out of one lamp, which can be far fewer than its bulb makes. Gels and dirt cost more again."
      </li>
      <li>
        "The stands are in one row, at least {words.tape(rig.least_gap)} apart, and none carries more than your limit of lamps per stand. For each number of your stands, the page finds the fewest lamps that cover the stage. It takes the plan on the most stands, since its light is more even, or if none covers, the lamps and stands that leave the least dark. Lamps that share a stand fan out."
      </li>
      <li>
        "If a hall has places for stands, the stands go only there. The page tries each choice of places, but not every way to deal and aim the lamps, so a cleverer rig might just cover where it finds none."
      </li>
      <li>
        "A solo lamp is one more lamp on a covered stage, aimed at the center from the stand that’s nearest to it. It goes up only if you have a lamp left, and the circuit and that stand can carry it."
      </li>
      <li>
        "The load assumes {setup.volts} V, and nothing else on the circuit. If the urn or the sound desk shares it, enter a lower limit."
      </li>
    </ul>
  </details>
}
