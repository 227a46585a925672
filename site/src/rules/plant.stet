// The shape of a plant: which coil grows from which, and how stiff each one is. The air never
// changes it. Building makes a new one.

// A spring is known by the color of the paper round it.
pub table Spring | stiffness: Int {
  yellow         | 1
  green          | 2
  blue           | 3
  violet         | 4
  pink           | 5
}

// How a coil is drawn, which makes no difference to the air. Angles are clockwise, in radians.
pub data Form {
  // The angle at which it leaves its parent, or from upright if it's rooted in the rock.
  lean: F64 = 0.0,
  // How far it turns from foot to tip when it's open. It rolls up toward the same side.
  bend: F64 = 0.3,
  // The length of the stalk at its foot, which never rolls up.
  stalk: F64 = 1.0,
  width: F64 = 1.0,
  // This shrinks or enlarges the whole coil, so that leaflets can taper toward a tip.
  scale: F64 = 1.0,
}

// One unit of air unrolls one unit of length. A coil needs room for a pinhole and a tip beyond it.
// The upper limit is far above any coil that's grown, and shows that a pressure can't overflow.
pub type Length = Int where 3 <= it <= 1_000_000

// A coil and all that grows from it, as a plant's designer writes them down.
pub data Sprout {
  opening: Size = 0,
  length: Length,
  spring: Spring,
  form: Form = Form {},
  sides: List<Sprout> = [],
}

pub data Coil {
  // This is none for a stem that's rooted in the rock.
  parent: Size?,
  // How far along its parent it's joined. For a stem that a child grew, it's the place in the rock.
  opening: Size,
  length: Length,
  spring: Spring,
  form: Form,
  // A coil is numbered just before all that grows from it, so its branch is a range of numbers.
  branch_end: Size,
}

// A pinhole is always made here.
pub fn Coil.halfway(self) -> Int { @length / 2 }

pub type Plant { pub readonly coils: List<Coil> }
  claim is_tree(@coils)

// Says that parents come first, and that a branch's range holds just the coils that grow from it.
fn is_tree(coils: [Coil]) -> Bool {
  every id, coil in coils {
    id < coil.branch_end <= coils.size and is_joined(coils, id) and every stem in 0..id {
      (id < coils[stem].branch_end) == is_in_branch(coils, coil.parent else -1, stem)
    }
  }
}

fn is_joined(coils: [Coil], id: Int) -> Bool {
  parent = coils[id].parent else return true
  parent < id and coils[id].opening < coils[parent].length
}

fn is_in_branch(coils: [Coil], id: Int, stem: Int) -> Bool { stem <= id < coils[stem].branch_end }

pub fn Plant.new(stems: [Sprout]) -> Plant {
  var coils = List<Coil>()
  for stem in stems { add_branch(edit coils, stem, none) }
  checked(coils)
}

fn checked(take coils: List<Coil>) -> Plant {
  if not is_tree(coils) { panic("the coils don't make a tree") }
  Plant { coils }
}

fn add_branch(edit coils: List<Coil>, sprout: Sprout, parent: Size?) {
  id = coils.size
  Sprout { opening, length, spring, form, sides } = sprout
  coils.push(Coil { parent, opening, length, spring, form, branch_end: id })
  for side in sides { add_branch(edit coils, side, id) }
  coils[id].branch_end = coils.size
}

// What a coil's number becomes when `change` coils are put in at `at`. If `change` is negative,
// they're taken out, and end there.
pub fn renumbered(id: Int, at: Int, change: Int) -> Int {
  if id < at { id } else { id + change }
}

fn Coil.renumbered(self, at: Int, change: Int, is_longer: Bool) -> Coil {
  Coil {
    ..self,
    parent: @parent.map(id => renumbered(id, at, change)),
    branch_end: if is_longer { @branch_end + change } else { @branch_end },
  }
}

// The same plant with a new branch, whose first coil gets the number `at`.
pub fn Plant.grafted(self, parent: Size?, at: Size, branch: Plant) -> Plant {
  require at <= @coils.size

  added = branch.coils.size
  kept = List.filled_by(@coils.size, id => {
    end = @coils[id].branch_end
    is_longer = end > at or (end == at and @is_within(parent else -1, id))
    @coils[id].renumbered(at, added, is_longer)
  })

  grown = branch.coils.map(coil => Coil {
    ..coil,
    parent: if coil.parent is some(id) { some(id + at) } else { parent },
    branch_end: coil.branch_end + at,
  })

  checked(kept[..at] + grown + kept[at..])
}

// The same plant without that coil, or anything that grows from it.
pub fn Plant.pruned(self, id: Int) -> Plant {
  end = @coils[id].branch_end
  kept = @coils[..id] + @coils[end..]
  checked(kept.map(coil => coil.renumbered(end, id - end, coil.branch_end >= end)))
}

// That coil and all that grows from it, as a plant of their own.
pub fn Plant.branch(self, id: Int) -> Plant {
  checked(List.filled_by(@coils[id].branch_end - id, it => {
    coil = @coils[id + it]
    parent = if it == 0 { none } else { coil.parent.map(stem => stem - id) }
    Coil { ..coil, parent, branch_end: coil.branch_end - id }
  }))
}

// A frond is painted with its leaflets, but a stem is painted alone.
pub fn Plant.painted(self, id: Int, spring: Spring) -> Plant {
  end = if @coils[id].parent is none { id + 1 } else { @coils[id].branch_end }
  checked(List.filled_by(@coils.size, it => {
    if id <= it < end { Coil { ..@coils[it], spring } } else { @coils[it] }
  }))
}

// Each way of changing a plant has an exact inverse, which Undo relies on.
pub proof fn grafting_undoes_pruning(before: Plant, id: Size) {
  require id < before.coils.size

  claim if before.pruned(id) returns rest {
    if before.branch(id) returns branch {
      if rest.grafted(before.coils[id].parent, id, branch) returns after {
        identical(after, before)
      }
    }
  }
}

pub proof fn pruning_undoes_grafting(before: Plant, parent: Size?, at: Size, branch: Plant) {
  require at <= before.coils.size
  require branch.coils.size > 0 and branch.coils[0].branch_end == branch.coils.size

  claim if before.grafted(parent, at, branch) returns grown {
    if grown.pruned(at) returns after { identical(after, before) }
  }
}

// A frond of hers is always one color, with its leaflets.
pub proof fn painting_undoes_painting(before: Plant, id: Size, spring: Spring) {
  require id < before.coils.size

  spec coil = before.coils[id]

  require coil.parent is none
    or every it in id..coil.branch_end { before.coils[it].spring == coil.spring }

  claim if before.painted(id, spring) returns painted {
    if painted.painted(id, coil.spring) returns after { identical(after, before) }
  }
}

// Whether the coil is that stem, or grows from it at any depth.
pub fn Plant.is_within(self, id: Int, stem: Int) -> Bool {
  claim result == (stem <= id < @coils[stem].branch_end)

  is_in_branch(@coils, id, stem)
}

// The coils that grow straight from this one.
pub fn Plant.sides_of(self, stem: Int) -> List<Int> {
  List.filled_by(@coils.size, id => Int(id)).filter(id => @coils[id].parent == stem)
}

pub fn Plant.has_one_stem(self) -> Bool { @coils.count(coil => coil.parent is none) == 1 }

pub fn Plant.capacity(self) -> Int { @coils.sum(coil => coil.length) }

pub fn Plant.branch_capacity(self, stem: Int) -> Int {
  @coils[stem..@coils[stem].branch_end].sum(coil => coil.length)
}

// A stem grows from the rock, a frond from a stem, and a leaflet from a frond.
pub fn Plant.is_leaflet(self, id: Int) -> Bool {
  parent = @coils[id].parent else return false
  @coils[parent].parent is not none
}

// What the page calls a stem or a frond. Fronds are counted up from the foot of their stem.
pub fn Plant.name_of(self, id: Int) -> Text {
  coil = @coils[id]
  parent = coil.parent else return @stem_name(id)
  frond = "{coil.spring.name} frond {@coils[..id + 1].count(other => other.parent == parent)}"
  if @has_one_stem() { frond } else { "{frond}, {@stem_name(parent)}" }
}

fn Plant.stem_name(self, id: Int) -> Text {
  if @has_one_stem() { return "main stem" }
  lean = @coils[id].form.lean
  if lean < -0.3 { "left stem" } else if lean > 0.3 { "right stem" } else { "middle stem" }
}
