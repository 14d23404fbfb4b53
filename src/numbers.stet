// Reads the numbers that a browser measures. They may have fractions, which are rounded.
import json
import ./page { Pixels, max_pixels }

pub fn rounded(node: json.Node, low: Int, high: Int) -> Int {
  require low <= high
  claim if succeeds { low <= result <= high }

  node.float().round().to_int(low, high) else fail node.error("must be {low} to {high}")
}

pub fn pixels(node: json.Node) -> Pixels { rounded(node, 0, max_pixels) }
