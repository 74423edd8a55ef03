// What the page says about an arch.
import ./arch { Arch }
import ./changes { Change }
import ./crevasse { Crevasse, Fit }
import ./crossing { Crossing }
import ./journal
import ./layout { Layout }

pub fn degrees(angle: Int) -> Text {
  if angle < 0 { "−{-angle}°" } else { "{angle}°" }
}

pub fn meters(millimeters: Int) -> Text { "{(F64(millimeters) / 1000.0).to_fixed(1)} m" }

pub fn distance(millimeters: Int) -> Text {
  if millimeters < 1000 { "{millimeters / 10} cm" } else { meters(millimeters) }
}

pub fn loads(crevasse: Crevasse) -> Text {
  weights = listed(crevasse.party.kilograms.map(it => "{it}"))
  "Climbers of {weights} kg, {meters(crevasse.party.rope)} apart, on {distance(crevasse.thickness)} of snow"
}

// What to do next about an arch that hasn't landed.
pub fn advice(crevasse: Crevasse, built: Arch, fit: Fit) -> Text {
  excess = fit.bend - crevasse.bend()
  if built.blocks.is_empty() { return "Pick a wedge from the pile to start the arch." }
  if built.overhangs() {
    return "The arch curls back on itself, so nobody could walk over it."
  }

  if fit.is_near and excess > 0 {
    return "It reaches, but it bends {excess}° too much to lie flat."
  }

  if fit.is_near {
    return "It reaches, but it needs {-excess}° more bend to lie flat."
  }

  (beyond, above) = (built.end.x - crevasse.seat.x, built.end.y - crevasse.seat.y)
  if beyond.abs() >= above.abs() {
    if beyond < 0.0 { "It stops short of the ring." } else { "It runs past the ring." }
  } else if above > 0.0 {
    if fit.is_square {
      "It ends too high. Bring sharper wedges earlier."
    } else {
      "It ends above the ring."
    }
  } else {
    if fit.is_square {
      "It ends too low. Save sharper wedges for later."
    } else {
      "It ends below the ring."
    }
  }
}

pub fn outcome(crossing: Crossing, par: Int) -> Text {
  if crossing.margin() is some(margin) {
    said = "At its tightest, the line had {margin} mm of snow to spare."
    stars = journal.score(margin, par).stars
    if stars == 3 { return said }
    return "{said} Another star takes {journal.margin_for(stars + 1, par)} mm."
  }

  joints = (crossing.collapse?.hinges else []).map(hinge => joint_name(crossing.arch, hinge.joint))
  cause = if crossing.final_step() == 0 { "Its own weight" } else { "Their weight" }
  "{cause} opened it at {listed(Set.of(joints).keys())}."
}

pub fn changes_left(count: Int, stars: Int) -> Text {
  aim = if stars == 0 { "a crossing" } else { "another star" }
  "{count.with_noun("change", "changes")} from {aim}"
}

// A change that's still to be made to this arch.
pub fn change(it: Change, order: Layout) -> Text {
  letter = layout.letter(it.id)
  position = match it.deed {
    :flip => return "Flip {letter}"
    :take_out => return "Take out {letter}"
    :put(at) => at
  }

  others = order.chain.filter(placed => placed.id != it.id).map(placed => layout.letter(placed.id))
  (verb, toward) = if order.position_of(it.id) is none { ("Add", "at") } else { ("Move", "to") }
  if position == 0 { return "{verb} {letter} {toward} the start" }
  if position == others.size { return "{verb} {letter} {toward} the end" }
  "{verb} {letter} between {others[position - 1]} and {others[position]}"
}

fn joint_name(built: Arch, joint: Int) -> Text {
  if joint == 0 { return "the near ledge" }
  if joint == built.blocks.size { return "the far ledge" }
  "{layout.letter(built.blocks[joint - 1].id)}–{layout.letter(built.blocks[joint].id)}"
}

fn listed(names: [Text]) -> Text {
  last = names.size - 1
  if last == 0 { names[0] } else { "{names[..last].join(", ")} and {names[last]}" }
}
