// The numbers that float over the figure, and the notices of what couldn't be laid or may be lost.
import ./experiment { Fate }
import ./own_figure
import ./scenes
import ./session
import ./tags { FamilyNumber }

pub view Readout() {
  live laid = session.world.experiment.figure.laid.size
  live box = session.world.experiment.figure.box
  live symmetry = session.world.experiment.balance.describe()
  live broken_in = session.world.experiment.balance.lost.last()?.generation

  <dl class="readout">
    <div><dt>"Generation"</dt><dd id="generation">{session.generation.with_commas()}</dd></div>
    <div><dt>"On the table"</dt><dd id="laid">{@laid.with_commas()}</dd></div>
    <div><dt>"In the box"</dt><dd id="box">{@box.with_commas()}</dd></div>
    <div>
      <dt>"Symmetry"</dt>
      <dd id="symmetry" class="words">{@symmetry}</dd>
      if @broken_in is some(generation) {
        <dd class="broken">"Broke in generation {generation}"</dd>
      }
    </div>
    <Families/>
  </dl>
}

// How much of the table each family has won, once there are rivals.
view Families() {
  live census = session.world.lineage.census(session.world.experiment.plan)

  if session.has_rivals {
    <div class="families" tabindex="0">
      <dt>"Families"</dt>
      for (family, count) in @census key family {
        <dd><FamilyNumber family={family}/><span class="count">{count.with_commas()}</span></dd>
      }
    </div>
  }
}

pub view Notice() {
  live needed = session.world.experiment.figure.needed()
  live box = session.world.experiment.figure.box

  <div class="notice" role="status">
    if own_figure.has_failed_to_store {
      <p class="unstored">"This browser won't store your figure, so a reload will lose it."</p>
    }
    if own_figure.is_earlier_at_risk {
      <p class="unkept">"Your earlier figure isn't in the notebook. Undo brings it back."</p>
    }
    <Unlaid fate={:crowded_out} reason="the figure had grown over"/>
    <Unlaid fate={:buried} reason="this piece thickens a wall over"/>
    match session.status {
      :growing => {}
      :no_free_ends => <p>"No end is free. Plant a seed, or change the piece."</p>
      :short_of_pieces => <p>
        <span>
          "The next generation takes {@needed.with_noun("piece", "pieces")}, and the box has {@box.with_commas()}."
        </span>
        if session.can_refill {
          <button class="primary small" on.click={session.refill()}>
            "Add {scenes.refill_size.with_commas()}"
          </button>
        }
      </p>
    }
  </div>
}

view Unlaid(fate: Fate, reason: Str) {
  live count =
    session.world.experiment.plan.seeds.count(seed => session.world.experiment.fate(seed) == fate)

  if @count > 0 {
    them = if @count == 1 { "it" } else { "them" }
    <p class="unlaid">
      "{@count.with_noun("seed", "seeds")} couldn't be laid, because {reason} {them}."
    </p>
  }
}
