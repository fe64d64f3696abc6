// The rigging sheet: where each lamp goes, and how it's aimed.
import fields
import icons { Icon }
import extra/data_table
import ../rules/plan { Plan }
import ../rules/space
import ../words

data Row { lamp: Text, stand: Text, place: Text, aim: Text, tilt: Text, pan: Text, patch: Text }
Row is fields.Fields

fn rows(plan: Plan) -> List<Row> {
  List.filled_by(plan.lamps.size, index => {
    lamp = plan.lamps[index]
    Row {
      lamp: if plan.is_solo(index) { "Solo" } else { "Lamp {index + 1}" },
      stand: "{lamp.stand + 1}",
      place: words.position(plan.setup, lamp.at.x),
      aim: words.position(plan.setup, lamp.aim.x),
      tilt: words.tilt(lamp.tilt()),
      pan: words.pan(lamp.pan()),
      patch: plan.lit_by(lamp).map(stretch => words.stretch(stretch)) else "none",
    }
  })
}

const headings: List<(Text, Text)> = [
  ("lamp", "Lamp"),
  ("stand", "Stand"),
  ("place", "Stand at"),
  ("aim", "Aim at a face at"),
  ("tilt", "Tilt"),
  ("pan", "Turn"),
  ("patch", "Faces in its beam"),
]

pub view Sheet(plan: Plan) {
  live columns = headings.map(((field, label)) => data_table.column(field, label, sortable: false))
  live table = data_table.table(rows(plan), row => row.lamp, @columns)

  <section class="sheet" aria-label="Rigging sheet">
    <header>
      <div>
        <h2>"Rigging sheet"</h2><p>{instructions(plan)}</p><p>{basis(plan)}</p><p>{limit(plan)}</p>
      </div>
      <button on.click={Window.print()}><Icon name={icons.printer}/>"Print"</button>
    </header>
    <data_table.Table table={@table} label="Lamps" empty="There are no lamps to put up."/>
  </section>
}

fn instructions(plan: Plan) -> Text {
  hall = plan.setup.hall
  "Set the stands {words.tape(hall.distance)} from the stage, with the lamps "
    + "{words.tape(hall.stand_height)} high. Aim at someone who stands "
    + "{words.tape(hall.actors_depth)} behind the front edge. "
    + "Measure across from the stage’s left end, as the audience sees it."
    + if has_minus(plan) { " A minus means left of that end." } else { "" }
}

fn has_minus(plan: Plan) -> Bool {
  plan.lamps.any(lamp => space.on_tape(plan.setup, min(lamp.at.x, lamp.aim.x)) < 0)
}

fn basis(plan: Plan) -> Text {
  (hall, company) = (plan.setup.hall, plan.setup.company)
  "This plan is for a stage {words.tape(hall.stage_width)} wide, faces "
    + "{words.tape(company.face_height)} above it, and lamps of "
    + "{company.beam_angle}° and {company.lumens.with_commas()} lm."
}

fn limit(plan: Plan) -> Text {
  "Hang no more than {words.lamps(plan.setup.company.lamps_per_stand)} on a stand."
}
