// A story that's a plain column, with an ad that can move it under its reader:
//
//   p1 0, p2 400, ad 800 (600 high), p3 1400, p4 1800, and so on to p12 5000
import ../events { Change }
import ../story { Block, Story }
import ./stories { band, story_of }

pub const ad = 2

pub fn column() -> Story {
  entries = [band("p1", 0, 400), band("p2", 400, 400), band("ad", 800, 600)]
    + List.filled_by(10, n => band("p{n + 3}", 1400 + n * 400, 400))
  var article = story_of(entries.map(entry => entry.id).join(" "), [entries])
  article.blocks[ad] = Block { id: "ad", kind: :other, words: 5 }
  article
}

pub fn close_ad() -> Change { :shift(ad, 0) }

pub type Hundreds = Int where 0 <= it <= 6
pub type Spot = Int where 20 <= it <= 44  // In hundreds of pixels, well below the ad.

// The reader opens at 3000, scrolls to each of these places and pauses there. They then read on
// by 500.
pub fn wander(spots: [Spot]) -> (List<(Int, Change)>, Int) {
  places = spots.map(spot => spot * 100)
  y = (places.last() else 3000) + 500
  ((places + [y]).map(place => (2000, Change.scroll(place))), y)
}
