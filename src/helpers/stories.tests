// Builds a small story for a test. It's written out as JSON and parsed, as a real one would be.
import json { Json }
import ../story { Story }

data BlockJson { id: Text, kind: Text, words: Int? }
data PinJson { until: Int }

pub data SlotJson {
  top: Int,
  height: Int,
  left: Int? = none,
  width: Int? = none,
  beside: Text? = none,
  pin: PinJson?,
}

data StoryJson is Json {
  title: Text,
  blocks: List<BlockJson>,
  layouts: Map<Text, Map<Text, SlotJson?>>,
}

// A block's entry in a layout. Each function that makes one pins it if it's given an `until`.
pub data Entry { id: Text, slot: SlotJson? }

fn pinned(until: Int?) -> PinJson? { until.map(end => PinJson { until: end }) }

// An entry for a layout without columns.
pub fn band(id: Str, top: Int, height: Int, until: Int? = none) -> Entry {
  Entry { id, slot: SlotJson { top, height, pin: pinned(until) } }
}

pub fn box(
  id: Str,
  top: Int,
  height: Int,
  left: Int = 0,
  width: Int = 500,
  until: Int? = none,
) -> Entry {
  Entry { id, slot: SlotJson { top, height, left, width, pin: pinned(until) } }
}

// An aside is to the right of the boxes.
pub fn aside(
  id: Str,
  beside: Str,
  top: Int,
  height: Int,
  width: Int = 700,
  until: Int? = none,
) -> Entry {
  Entry { id, slot: SlotJson { top, height, left: 500, width, beside, pin: pinned(until) } }
}

pub fn lacks(id: Str) -> Entry { Entry { id, slot: none } }

// Of the ids, "map" and "chart" are graphics, and the rest are paragraphs of 50 words. The layouts
// are named "a", "b" and so on.
pub fn story_of(ids: Str, layouts: [List<Entry>]) -> Story {
  blocks = ids.words().map(id => if id == "map" or id == "chart" {
    BlockJson { id, kind: "graphic", words: none }
  } else {
    BlockJson { id, kind: "text", words: 50 }
  })

  var named = Map<Text, Map<Text, SlotJson?>>()
  for n, entries in layouts {
    named["{Char('a' + u8(n))}"] = Map.of(entries, entry => (entry.id, entry.slot))
  }

  story.parse(json.encode(StoryJson { title: "", blocks, layouts: named }))
}
