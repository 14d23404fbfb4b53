// Says what a reader had in front of them at a pause, which is what trips are judged by.
import ./attention { Look, Share }
import ./replay { Frame }
import ./stops { Stop, WordsPerMinute }
import ./story { Kind, Story }

// A stop that lasted a second or more, with its main frame and the blocks on that screen.
pub type Pause {
  story: read Story,
  pub readonly stop: read Stop,
  pub readonly frame: read Frame,
  shares: [Share],
}

pub fn Pause.new(story: Story, frames: [Frame], looks: [Look], stop: Stop) -> Pause {
  Pause { story, stop, frame: frames[stop.main], shares: looks[stop.main].shares }
}

// Whether the block is at least half in view, or as much of it as would fill half of its columns.
fn Pause.is_half_in_view(self, share: Share) -> Bool {
  slot = @frame.page.slots[share.block]
  share.area * 2 >= min(slot.height, @frame.screen.height) * slot.width()
}

fn Pause.in_clear_view(self, shares: [Share], kind: Kind) -> List<Share> {
  shares.filter(share => @story.blocks[share.block].kind == kind and @is_half_in_view(share))
}

fn Pause.is_aside(self, block: Size) -> Bool { @frame.page.slots[block].role is :aside(_) }

// Returns the paragraph that's nearest to the middle of the screen, and isn't an aside.
pub fn Pause.paragraph(self) -> Size? {
  middle = @frame.screen.y + @frame.screen.height / 2
  var paragraphs = @in_clear_view(@shares, :text)
  paragraphs.retain(share => not @is_aside(share.block))
  paragraphs.min_by(share => {
    drawn = @frame.page.slots[share.block].drawn(@frame.screen.y)
    max(drawn.top - middle, middle - drawn.bottom)
  })?.block
}

// Returns the largest graphic among these shares that comes before the origin.
fn Pause.earlier_graphic(self, shares: [Share], origin: Size?) -> Size? {
  var graphics = @in_clear_view(shares, :graphic)
  if origin is some(paragraph) { graphics.retain(share => share.block < paragraph) }
  graphics.max_by(share => share.area)?.block
}

// A block that was half in view on the screen that the reader left, and can come along with them.
// It's an aside, a pinned graphic or both, and each of those has its own rule:
//
// - They'll hardly have gone back for an aside, so it's the last choice for a trip's target.
// - A pinned graphic says nothing about what they're reading now, so new text is judged without it.
//
// Neither is a graphic that they reach.
pub type Companion { block: Size, is_aside: Bool, is_pinned_graphic: Bool }

// Lists the companions of a reader who leaves from this pause.
pub fn Pause.companions(self) -> List<Companion> {
  var all = List<Companion>()
  for share in @shares {
    block = share.block
    is_aside = @is_aside(block)
    is_pinned_graphic = @story.blocks[block].is_pinned_graphic(@frame.page.slots[block])
    if (is_aside or is_pinned_graphic) and @is_half_in_view(share) {
      all.push(Companion { block, is_aside, is_pinned_graphic })
    }
  }

  all
}

fn Pause.without(self, companions: [Companion], is_left_out: fn(Companion) -> Bool) -> List<Share> {
  @shares.filter(
    share => not companions.any(each => each.block == share.block and is_left_out(each))
  )
}

// Whether the screen has a graphic that comes before the origin, and didn't come along.
pub fn Pause.reaches_graphic(self, origin: Size?, companions: [Companion]) -> Bool {
  @earlier_graphic(@without(companions, _ => true), origin) is not none
}

// What a reader was looking at in one pause of a trip.
pub type Subject { pub readonly block: Size, is_graphic: Bool, ms: Int, came_along: Bool }

// A trip's target is the graphic that it paused longest on, or failing that, any such block. Asides
// that came along rank below all of those.
pub fn Subject.outranks(self, other: Subject) -> Bool {
  (not @came_along, @is_graphic, @ms) > (not other.came_along, other.is_graphic, other.ms)
}

pub fn Pause.subject(self, origin: Size?, companions: [Companion]) -> Subject {
  others = @without(companions, each => each.is_aside)
  came_along = others.is_empty()
  shares = if came_along { @shares } else { others }
  if @earlier_graphic(shares, origin) is some(block) {
    return Subject { block, is_graphic: true, ms: @stop.ms, came_along }
  }

  largest = shares.max_by(share => share.area) else panic("a pause has a block in view")
  Subject { block: largest.block, is_graphic: false, ms: @stop.ms, came_along }
}

// The text that a reader has stopped to read.
pub type Memory { has_read: List<Bool> }

pub fn Memory.new(story: Story) -> Memory {
  Memory { has_read: List.filled(story.blocks.size, false) }
}

pub fn Memory.add(edit self, pause: Pause) {
  if pause.stop.pace is not :reading { return }
  for share in pause.in_clear_view(pause.shares, :text) { @has_read[share.block] = true }
}

// Whether the reader is reading the screen, and it's mostly text that they haven't read before.
pub fn Pause.is_first_reading(
  self,
  memory: Memory,
  companions: [Companion],
  speed: WordsPerMinute,
) -> Bool {
  shares = @without(companions, each => each.is_pinned_graphic)
  milliwords = shares.sum(share => share.milliwords)
  fresh = shares.filter(share => {
    @story.blocks[share.block].kind is :text and not memory.has_read[share.block]
  })

  @stop.pace_for(milliwords, @frame.screen, speed) is :reading
    and fresh.sum(share => share.milliwords) * 2 > milliwords
}
