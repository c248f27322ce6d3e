// An Eco wash's bottles, each of which stands by its own corner of the blends.
import ./blends { Solvent }

// The measures that the chosen blend would take are striped, and any that it lacks are outlined.
pub view Bottle(solvent: Solvent, left: Int, wanted: Int) {
  <span
    class="bottle bottle-{solvent.name}"
    role="img"
    aria-label="Bottle of {solvent.label}: {left} left, and this blend takes {wanted}"
  >
    <span class="glass">
      for level in 0..max(left, wanted) {
        <span
          class="measure"
          class.taken={left - wanted <= level < left}
          class.lacking={level >= left}
        ></span>
      }
    </span>
    <span class="figures">
      <strong>{left}</strong>
      if wanted > 0 { <small class.short={wanted > left}>"−{wanted}"</small> }
    </span>
  </span>
}
