// The numbers that tell the families apart.
import ./dyes { dyes }
import ./experiment { Family }
import ./session

pub view FamilyNumber(family: Family) {
  (red, green, blue) = dyes[session.world.experiment.plan.dye_of(family)].body_bytes()

  <b class="family" style.background-color="rgb({red} {green} {blue})">
    <span class="sr-only">"Family "</span>
    "{family}"
  </b>
}
