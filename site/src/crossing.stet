// Walks the climbers over an arch, and judges it at every step.
import ./arch { Arch, Load }
import ./balance { Collapse }
import ./statics { holds, is_to_blame }
import ./thrust { Line }

// The millimeters between one tested position and the next.
pub const stride = 50

// Three climbers, with the leader first, and the millimeters of rope between each and the next.
pub data Party { kilograms: [Int; 3], rope: Int } where rope > 0

// Where the climbers are at a step.
pub fn Party.at(self, arch: Arch, step: Int) -> List<Load> {
  claim result.size == 3
  claim every i in 0..3 {
    result[i].kilograms == @kilograms[i]
      and result[i].x == arch.joints[0].top.x + 50 * (step - 1) - i * @rope
  }

  leader = arch.near_edge() + (step - 1) * stride
  List.filled_by(3, i => Load { x: leader - i * @rope, kilograms: @kilograms[i] })
}

// At step 0 they're all on the near ledge, and at this one they've all reached the far ledge.
pub fn Party.last_step(self, arch: Arch) -> Int {
  claim result >= 0
  claim every i in 0..3 {
    arch.joints[0].top.x + 50 * (result - 1) - i * @rope >= arch.joints[arch.blocks.size].top.x
  }

  max(arch.far_edge() - arch.near_edge() + 2 * @rope, 0).ceil_div(stride) + 1
}

// `lines` has a thrust line for each step that the arch stood, starting from step 0.
pub type Crossing {
  pub readonly arch: Arch,
  pub readonly party: Party,
  pub readonly lines: List<Line>,
  pub readonly collapse: Collapse?,
}
  claim every step, line in @lines { holds(line, @arch, @party.at(@arch, step)) }
  // The arch stands only if there's a line for every step, up to the last.
  claim (@collapse is none) == (@lines.size > @party.last_step(@arch))
  claim @lines.size <= @party.last_step(@arch) + 1
  // It falls only if no line at all passes through the joints that are blamed.
  claim if @collapse is some(collapse) {
    is_to_blame(collapse.hinges, @arch, @party.at(@arch, @lines.size))
  }

pub fn Crossing.new(arch: Arch, party: Party) -> Crossing {
  require not arch.blocks.is_empty()
  claim identical(result.arch, arch) and result.party == party
  claim every step, line in result.lines {
    balance.judge(arch, party.at(arch, step)) == :stands(line)
  }

  var lines = List<Line>()
  for step in 0..=party.last_step(arch) {
    match balance.judge(arch, party.at(arch, step)) {
      :stands(line) => lines.push(line)
      :falls(collapse) => return Crossing { arch, party, lines, collapse }
    }
  }

  Crossing { arch, party, lines, collapse: none }
}

// The step at which the climbers were all over, or else at which the arch fell.
pub fn Crossing.final_step(self) -> Int {
  claim 0 <= result <= @party.last_step(@arch)
  claim result == if @collapse is none { @party.last_step(@arch) } else { @lines.size }

  if @collapse is none { @lines.size - 1 } else { @lines.size }
}

// The millimeters to spare at each step that the arch stood.
pub fn Crossing.margins(self) -> List<Int> {
  claim result.size == @lines.size
  claim every step, line in @lines {
    result[step] == balance.margin(line, @arch, @party.at(@arch, step))
  }

  List.filled_by(@lines.size, step => balance.margin(@lines[step], @arch, @party.at(@arch, step)))
}

// The millimeters to spare at the tightest moment, which only an arch that stood has.
pub fn Crossing.margin(self) -> Int? {
  claim (result is none) == (@collapse is not none)
  claim if result is some(least) {
    @margins().has(least) and every it in @margins() { least <= it }
  }

  if @collapse is none { @margins().min() } else { none }
}
