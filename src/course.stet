// A solution as a pencil sees it, in passes and links. It's only for proofs: a deduction is sound
// if a pencil that fits a course before it still does afterward.
import ./board { Demand, SockId }
import ./pencil { Link, LinkId, Pass }

pub spec data Course {
  // The layout, as it was before anything was marked.
  passes: [Pass],
  links: [Link],
  // For each pass, how far along the thread it comes, and which side it's on.
  place: [Int],
  is_above: [Bool],
  // The links that the thread takes, in order.
  steps: [Int],
}

pub spec fn Course.uses(self, link: Int) -> Bool { @steps.has(link) }

pub spec fn Course.is_valid(self) -> Bool {
  is_wired(@passes, @links)
    and @place.size == @passes.size
    and @is_above.size == @passes.size
    and every at in 0..@steps.size { @is_step(at) }
}

// Each link is listed once by the pass at each of its ends, and by no other.
pub spec fn is_wired(passes: [Pass], links: [Link]) -> Bool {
  (every id, link in links {
    link.from < passes.size
      and link.to < passes.size
      and link.from != link.to
      and has_exit(passes[link.from], id)
      and has_exit(passes[link.to], id)
  })
    and every id, pass in passes {
      every slot in 0..4 {
        if pass.links[slot] is some(link) {
          link < links.size
            and (links[link].from == id or links[link].to == id)
            and every other in 0..slot { pass.links[other] != link }
        }
      }
    }
}

pub spec fn has_exit(pass: Pass, link: Int) -> Bool {
  is_link(pass.links[0], link)
    or is_link(pass.links[1], link)
    or is_link(pass.links[2], link)
    or is_link(pass.links[3], link)
}

spec fn is_link(slot: LinkId?, link: Int) -> Bool { slot is some(id) and id == link }

// This step joins the passes at two places in a row, and switches sides if it's a seam.
pub spec fn Course.is_step(self, at: Int) -> Bool {
  link = @links.get(@steps.get(at) else -1) else return false
  link.from < @place.size == @is_above.size
    and link.to < @place.size
    and min(@place[link.from], @place[link.to]) == at
    and max(@place[link.from], @place[link.to]) == at + 1
    and (@is_above[link.from] != @is_above[link.to]) == link.is_seam
}

// Which passes the thread would lose if it were cut at these two steps.
pub spec fn Course.between(self, first: Int, second: Int) -> [Bool] {
  @place.map(at => (at > first) != (at > second))
}

pub spec fn Course.lists(self, pass: Int, link: Int) -> Bool {
  0 <= pass < @passes.size and has_exit(@passes[pass], link)
}

pub spec fn Course.meets(self, demands: [Demand]) -> Bool {
  every demand in demands {
    demand.on_top
      == @plain_on_top(demand.sock, @passes.size) + @hole_passes(demand.sock, @passes.size) / 2
  }
}

// These two count among the first `count` passes.
pub spec fn Course.plain_on_top(self, sock: SockId, count: Int) -> Int {
  range_list(0, count).count(id => @is_in(id, sock, false) and @is_above.get(id) == true)
}

pub spec fn Course.hole_passes(self, sock: SockId, count: Int) -> Int {
  range_list(0, count).count(id => @is_in(id, sock, true))
}

pub spec fn Course.is_in(self, id: Int, sock: SockId, is_hole: Bool) -> Bool {
  0 <= id < @passes.size and @passes[id].sock == sock and @passes[id].is_hole == is_hole
}

// Of a pass's links, a course can only use the steps just before and after its place.
pub proof fn steps_at(course: Course, pass: Int) {
  require course.is_valid(), 0 <= pass < course.passes.size

  spec at = course.place[pass]

  require 0 <= at <= course.steps.size
  require if at > 0 { course.lists(pass, course.steps[at - 1]) }
  require if at < course.steps.size { course.lists(pass, course.steps[at]) }

  claim course.exits_taken(course.passes[pass]) == Int(at > 0) + Int(at < course.steps.size)
}

pub spec fn Course.takes(self, slot: LinkId?) -> Bool { slot is some(link) and @uses(link) }

pub spec fn Course.exits_taken(self, pass: Pass) -> Int {
  slots = pass.links
  Int(@takes(slots[0])) + Int(@takes(slots[1])) + Int(@takes(slots[2])) + Int(@takes(slots[3]))
}

pub spec fn Course.step_of(self, link: Int) -> Int {
  claim if @uses(link) { 0 <= result < @steps.size and @steps[result] == link }

  @steps.find_where(each => each == link) else 0
}
