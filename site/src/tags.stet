// The numbers that tell the families apart, and the tags that show them over the seeds.
import ./dyes { dyes }
import ./experiment { Family, Seed }
import ./plane
import ./session

pub view FamilyNumber(family: Family) {
  (red, green, blue) = dyes[session.world.experiment.plan.dye_of(family)].body_bytes()

  <b class="family" style.background-color="rgb({red} {green} {blue})">
    <span class="sr-only">"Family "</span>
    "{family}"
  </b>
}

pub view Tags() {
  live seeds = session.world.experiment.plan.seeds

  if session.has_rivals {
    <div class="tags">
      for seed in @seeds key seed.pose { <Tag seed={seed}/> }
    </div>
  }
}

view Tag(seed: Seed) {
  live fate = session.world.experiment.fate(seed)
  live pixel = session.world.camera.pixel_of(
    plane.position(session.world.experiment.plan.piece.lattice, seed.pose.at)
  )

  if @fate != :buried {
    <div class="tag" style.left="{@pixel.x}px" style.top="{@pixel.y}px">
      <FamilyNumber family={seed.family}/>
      match @fate {
        :to_come => <small>"to come in gen. {(seed.after + 1).with_commas()}"</small>
        :crowded_out => <small>"not laid"</small>
        else => {}
      }
    </div>
  }
}
