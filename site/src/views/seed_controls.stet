// The slider that sets how many seeds there are.
import ../rules/head { max_seeds }
import ../state/commands
import ../state/tuning

table describe_steps(sizes: Int) -> Str {
  1    => "one step size"
  2    => "two step sizes"
  else => "three step sizes"
}

pub view SeedControls() {
  live keys = tuning.head.keys.size.with_noun("key", "keys")
  live steps = describe_steps(Set.of(tuning.head.gaps()).size)

  <section class="panel" aria-label="Number of seeds">
    <header>
      <h2>"Seeds " <b id="seed-count">{tuning.seed_count}</b></h2>
      <p id="head-summary">
        if tuning.head.has_merged_seeds() { "Merged into " } "{@keys}, with {@steps}"
      </p>
    </header>
    <input
      type="range"
      aria-label="Seeds"
      min="1"
      max={max_seeds}
      value={tuning.seed_count}
      on.keydown={commands.share_arrows(event)}
      on.input={tuning.set_seed_count(value)}
    />
    <div class="marks">
      for count in tuning.two_step_counts {
        percent = 100.0 * F64(count - 1) / F64(max_seeds - 1)
        <span class="mark" style.left="{percent.round_to(2)}%"></span>
      }
    </div>
  </section>
}
