// What the game says about instructions, seams and mistakes.
import ./game { Game, Hint }
import ./instruction { Action, Effect, Instruction, Stitching }
import ./marks { Flaws, Stars, max_stars }
import ./pieces { Edge, Part, Piece, Place }
import ./project { Join, Project }
import ./seam { Seam }
import ./work { Snag, Work }

pub type Tone = plain | good | bad

pub data Remark { text: Text, tone: Tone = :plain }

pub const praise = "Well sewn! Every join is made, and no raw edge shows."

pub const cannot_unpick_alone =
  "Later steps depend on this, so it won't come out alone. Enter unpicks them too."

// Says what an instruction does, in more detail than its title.
pub fn describe(action: Action) -> Text {
  match action {
    :sew(stitching) => describe_stitching(stitching)
    :lay(upper, lower, side) =>
      "Fold: the {upper.title} onto the {lower.title}, {side.name} sides together."
    :turn(piece) => "Turning: brings out the hidden side of the {piece.title}."
    :tuck(inner, outer) =>
      "Fold: the {inner.part.name} goes in by the mouth of the {outer.part.name}."
  }
}

fn describe_stitching(stitching: Stitching) -> Text {
  trim = if stitching.trim is some(piece) { "the {piece.title} onto " } else { "" }
  finish = if stitching.finish is :turned_in { ", edges turned in" } else { "" }
  bed = if stitching.bed is :arm { ", on the free arm" } else { "" }
  "Seam: {trim}the {pieces(stitching.through)}, at the {places(stitching.places)}{finish}{bed}."
}

// Says how things stand after the last instruction that was followed.
pub fn progress(game: Game) -> Remark {
  claim (result.tone is :good) == game.has_passed()
  claim if game.has_passed() { result.text == praise_with(game.flaws()) }
  claim if game.is_finished() and not game.has_passed() {
    result.tone is :bad and result.text.starts_with("It won't pass.")
  }

  if game.is_finished() { return verdict(game) }
  stage = game.stages.last() else return Remark { text: game.project.brief }
  match stage.effect {
    :sewn(seams) => about_seams(game.project, seams)
    :turned(through) => Remark { text: about_turning(stage.after, through) }
    :moved => Remark { text: "That makes a pile of {game.pile_in_hand().layers.size} layers." }
  }
}

fn about_turning(work: Work, openings: [Edge]) -> Text {
  if openings.is_empty() { return "Turned." }
  loose = openings.filter(edge => work.is_loose(edge))
  "Turned through the opening at the {places_of(if loose.is_empty() { openings } else { loose })}."
}

fn about_seams(project: Project, seams: [Seam]) -> Remark {
  if seams.first_where(seam => project.is_stray(seam)) is some(seam) {
    return Remark { text: "Oh no! {stray(seam)} Press ← to unpick.", tone: :bad }
  }

  var runs = List<Text>()
  for seam in seams {
    runs.push_unique(
      "the {pieces(seam.pieces())}{if seam.layers.size == 1 { " alone" } else { "" }}"
    )
  }

  Remark { text: "The needle went through {runs.join(", then ")}." }
}

pub fn stars(earned: Stars) -> Text { "★".repeat(earned) + "☆".repeat(max_stars - earned) }

pub fn praise_with(flaws: Flaws) -> Text {
  claim result.starts_with(praise)

  var text = "{praise} {stars(flaws.stars())}"
  if flaws.took_hint { text.add(" You took a hint.") }
  if flaws.unpicked_seam { text.add(" You unpicked a seam.") }
  if flaws.is_unready { text.add(" The lining isn't inside.") }
  text
}

fn verdict(game: Game) -> Remark {
  faults = game.project.faults(game.work())
  if faults.is_empty() {
    return Remark { text: praise_with(game.flaws()), tone: :good }
  }

  // The first stray seam usually explains the other faults.
  var sentences = List<Text>()
  if faults.stray.first() is some(seam) {
    sentences.push(stray(seam))
  } else {
    if not faults.missing.is_empty() {
      sentences.push("A join is missing at the {places(faults.missing.map(join => join.place))}.")
    }

    if not faults.raw_edges.is_empty() {
      sentences.push("Raw edges show at the {places_of(faults.raw_edges)}.")
    }
  }

  Remark { text: "It won't pass. {sentences.join(" ")} Press ← to unpick.", tone: :bad }
}

fn stray(seam: Seam) -> Text {
  "The {seam.place.name} seam joined the {pieces(seam.pieces())}."
}

// The master's words. Steps count from 1, as they do on the screen.
pub fn advice(game: Game, hint: Hint) -> Remark {
  title = game.order[hint.next].title
  if hint.kept == game.done() {
    return Remark { text: "The master nods. \"{title}\" could come next." }
  }

  Remark {
    text: "The master ponders. \"I'd unpick step {hint.kept + 1}, and try '{title}' there.\"",
  }
}

pub fn unpicked(instruction: Instruction) -> Remark {
  Remark { text: "Unpicked \"{instruction.title}\"." }
}

pub fn stuck(snag: Snag) -> Remark { Remark { text: "Stuck. {explain(snag)}", tone: :bad } }

pub fn explain(snag: Snag) -> Text {
  match snag {
    :already_together(one, other) =>
      "The {one.title} and the {other.title} are already in one pile."
    :covered(face, cover) =>
      "The {face.side.name} side of the {face.piece.title} is under the {cover.title}."
    :out_of_reach(piece) =>
      "The right side of the {piece.title} is sewn in, out of the needle's reach."
    :lies_flat(piece) =>
      "The {piece.title} {is_or_are(piece)} lying flat, so there's nothing to turn."
    :spread_out(piece) => "The {piece.title} can't be turned while it's joined to another pile."
    :no_opening => "No opening is left to turn it through. You've sewn yourself into a corner!"
    :no_way_in(piece) => "No opening leads to the hidden side of the {piece.title}. You've sewn yourself into a corner!"
    :pinned(place) => "The stitches at the {place.name} hold both walls together, so it won't turn."
    :no_mouth(piece) => "The {piece.part.name} isn't a folded bag with an open mouth."
    :no_room(piece, place) => "The stitches at the {place.name} hold both walls of the {piece.part.name} together, so nothing will go in."
  }
}

fn is_or_are(piece: Piece) -> Str {
  if piece.title.ends_with("s") { "are" } else { "is" }
}

// One line for each place that's open. It names the part, if that tells the player something.
pub fn openings(work: Work) -> List<Text> {
  walls = work.piles
    .flat_map(pile => pile.layers.map(layer => layer.piece))
    .filter(piece => not piece.is_trim())
  edges = work.openings()
  if edges.is_empty() {
    return [
      if walls.size == work.piles.size {
        "It all lies flat."
      } else {
        "None left. It's sewn shut."
      },
    ]
  }

  Place.all.filter_map(place => {
    here = edges.filter(edge => edge.place == place)
    part = (try here.first()).piece.part
    is_telling = here.all(edge => edge.piece.part == part) and walls.any(wall => wall.part != part)
    if is_telling { "{place.name} ({part.name})" } else { "{place.name}" }
  })
}

pub fn pieces(items: [Piece]) -> Text { listed(items.map(piece => piece.title)) }

// Names each place once.
pub fn places(items: [Place]) -> Text {
  listed(Place.all.filter(place => items.has(place)).map(place => place.name))
}

fn places_of(edges: [Edge]) -> Text { places(edges.map(edge => edge.place)) }

fn listed(names: [Str]) -> Text {
  if names.size < 2 { return names.join("") }
  "{names[..names.size - 1].join(", ")} and {names[names.size - 1]}"
}
