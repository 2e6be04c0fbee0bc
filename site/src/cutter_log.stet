// Who did what to a cutter, newest first.
import locale
import ../../src/cutter { Details, Figures }
import ../../src/history { Logged }
import ./words

const shown_at_first = 6

pub view CutterLog(lines: List<Logged>) {
  var is_expanded = false

  <ul class="list log">
    for i, line in lines if @is_expanded or i < shown_at_first {
      <li>
        <p><strong>{line.name}</strong> " {described(line)}"</p>
        <small class="muted">{locale.date_time(line.at)}</small>
      </li>
    }
  </ul>
  if lines.size > shown_at_first and not @is_expanded {
    <div class="row">
      <button on.click={@is_expanded = true}>"Show all {lines.size} entries"</button>
    </div>
  }
}

fn described(line: Logged) -> Text {
  match line.event {
    :registered(details) => "registered it at {words.mm(details.starting_thickness)}"
    :taken => "took it"
    :put_back => "put it back unused"
    :put_back_sharp(gears) => "put it back still sharp after {words.gears(gears)}"
    :handed_in(gears) => "handed it in after {words.gears(gears)}"
    :called_in(gears) => "called it in with {words.gears(gears)} on its edge"
    :sharpened(ground) => "ground off {words.mm(ground)}"
    :recounted(was, now) => "corrected the count from {words.gears(was)} to {words.gears(now)}"
    :job_recounted(it) => {
      whose = if line.operator is some(name) { "{name}'s" } else { "their" }
      job = "job {it.at.job + 1} of run {it.at.run + 1}"
      "corrected {whose} count from {words.gears(it.was)} to {words.gears(it.now)}, in {job}"
    }
    :corrected(ordinal, was, now) => "corrected run {ordinal} from {figures(was)} to {figures(now)}"
    :edited(was, now) => "changed {differences(was, now)}"
    :scrapped(reason) => "scrapped it: {reason}"
    :restored => "returned it to service"
  }
}

fn figures(of: Figures) -> Text {
  damage = if of.was_damaged { " (damaged)" } else { "" }
  "{words.gears(of.gears)} and {words.mm(of.ground)}{damage}"
}

fn differences(was: Details, now: Details) -> Text {
  parts: List<(Text, Text, Text)> = [
    ("number", was.number, now.number),
    ("type", was.type_name, now.type_name),
    ("starting thickness", words.mm(was.starting_thickness), words.mm(now.starting_thickness)),
    ("minimum", words.mm(was.minimum_thickness), words.mm(now.minimum_thickness)),
  ]
  changed = parts.filter(((_, from, to)) => from != to)
  locale.list(changed.map(((name, from, to)) => "its {name} from {from} to {to}"))
}
