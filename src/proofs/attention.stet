// From each frame's shares to a whole visit's.
part of attention

pub proof fn a_look_pays_its_due(look: Look, story: Story, frame: Frame, block: Int, ms: Int) {
  require look.is_complete(story, frame) and 0 <= ms <= look.present_ms
  claim look.ms_for(block) >= facts.share_ms(story, frame, block, ms)

  if ms > 0 and facts.milliwords_of(story, frame, block) > 0 {
    prove facts.share_ms(story, frame, block, ms)
      <= facts.share_ms(story, frame, block, look.present_ms)
  }
}

pub proof fn a_block_gets_its_due(
  all: [Look],
  story: Story,
  frames: [Frame],
  n: Int,
  block: Int,
  idle_ms: Int,
) {
  require are_looks_at(all, story, frames, idle_ms) and 0 <= n <= all.size
  claim all[..n].sum(look => look.ms_for(block)) >= facts.due_ms(story, frames, n, block, idle_ms)

  if n > 0 {
    a_block_gets_its_due(all, story, frames, n - 1, block, idle_ms)
    a_look_pays_its_due(
      all[n - 1],
      story,
      frames[n - 1],
      block,
      facts.awake_ms(frames, n - 1, idle_ms),
    )
  }
}

pub proof fn no_time_is_lost(all: [Look], story: Story, frames: [Frame], n: Int, idle_ms: Int) {
  require are_looks_at(all, story, frames, idle_ms) and 0 <= n <= all.size
  claim all[..n].sum(look => look.shares.sum(share => share.ms))
    >= facts.story_ms(frames, n, idle_ms)

  if n > 0 { no_time_is_lost(all, story, frames, n - 1, idle_ms) }
}
