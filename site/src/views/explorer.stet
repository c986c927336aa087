// The part of the page that looks beyond the one touch.
import ./near_misses { NearMisses }

pub view Explorer() {
  <section class="explorer sheet" aria-label="Nearby touches"><NearMisses/></section>
}
