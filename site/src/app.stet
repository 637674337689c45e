import ./art/building { Building }
import ./rules/world { World }

view Page() {
  <main class="light">
    <svg class="drawing" viewBox="0 0 960 600" role="img" aria-label="The building">
      <Building now={World {}}/>
    </svg>
  </main>
}
