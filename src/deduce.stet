// Solves a board as a person would, one sure step at a time. Nothing here pencils in a guess or
// rubs anything out.
import ./board { Board }
import ./grid { Spot }
import ./pencil { Link, Pencil }

// The kinds of deduction, easiest first.
pub type Technique = exits | loops | sides

// One deduction: where it was made, and how many links were still undecided after it.
pub data Step { technique: Technique, spot: Spot, open_links: Int }

pub data Working { pencil: Pencil, steps: List<Step> }

// Takes the easiest step that there is, until the board is solved or none is left.
pub fn solve(board: Board) -> Working {
  var pencil = Pencil(board), steps = List<Step>()
  while not pencil.is_finished() { steps.push(easiest_step(edit pencil) else break) }

  Working { pencil, steps }
}

fn easiest_step(edit pencil: Pencil) -> Step? {
  for technique in Technique.all {
    spot = apply(technique, edit pencil) else continue
    return Step { technique, spot, open_links: pencil.open_links }
  }

  none
}

// Makes one deduction of this kind, and returns where, or none if there's none to make.
fn apply(technique: Technique, edit pencil: Pencil) -> Spot? {
  match technique {
    :exits => settle_exits(edit pencil)
    :loops => rule_out_first(edit pencil, (seen, link) => seen.would_close_loop(link))
    :sides => rule_out_first(edit pencil, (seen, link) => {
      seen.would_clash(link) and seen.side(link.from) is not none
    })
  }
}

// A square that has all its thread takes no more, and one with just enough exits uses them all.
fn settle_exits(edit pencil: Pencil) -> Spot? {
  loop {
    pass = copy pencil.passes[try pencil.next_changed()]
    if pass.open == 0 or (pass.needed != 0 and pass.needed != pass.open) { continue }

    for slot in pass.links {
      id = slot else continue
      if pencil.links[id].mark is not :open { continue }
      if pass.needed == 0 { pencil.rule_out(id) } else { pencil.draw(id) }
    }

    return pass.spot
  }
}

fn rule_out_first(edit pencil: Pencil, is_impossible: fn(Pencil, Link) -> Bool) -> Spot? {
  id = try pencil.links.find_where(link => link.mark is :open and is_impossible(pencil, link))
  pencil.rule_out(id)
  pencil.passes[pencil.links[id].from].spot
}
