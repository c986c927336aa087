// The part of the page that looks beyond the one touch.
import ./map_view { MapView }
import ./near_misses { NearMisses }

pub view Explorer() {
  <section class="explorer sheet" aria-label="Nearby touches">
    <div class="nearby"><NearMisses/><MapView/></div>
  </section>
}
