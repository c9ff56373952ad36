import ../rules/mix { Mix, Pour }

// Every drop in a sample after a pour, with the new ones marked.
pub view Tally(mix: Mix, pour: Pour) {
  live poured = match pour {
    :nothing => (0, 0)
    :more_ink(drops) => (drops, 0)
    :more_additive(drops) => (0, drops)
    :fresh(_) => (mix.ink, mix.added)
  }

  <dl class="tally" aria-label="Drops in the sample" key={(mix, pour)}>
    <Drops liquid="ink" count={mix.ink} poured={@poured.0}/>
    <Drops liquid={mix.additive.name} count={mix.added} poured={@poured.1}/>
  </dl>
}

view Drops(liquid: Str, count: Int, poured: Int) {
  live before = count - poured

  <div data-liquid={liquid}>
    <dt>{liquid}</dt>
    <dd class="drops" aria-hidden="true">
      // Drops come in fives, to be counted at a glance.
      for first in 0..count by 5 {
        <span>
          for drop in first..min(first + 5, count) {
            <i
              class.new={drop >= @before}
              style.animation-delay="{max(0, drop - @before) * 90}ms"
            ></i>
          }
        </span>
      }
    </dd>
    <dd class="sum">
      if @before > 0 and poured > 0 { "{@before} + {poured} = " }
      <b>{count}</b>
    </dd>
  </div>
}
