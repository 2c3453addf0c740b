// What a customer needs to know or do next about their quilt.
import time { Date }
import ../../src/quilts { QuiltPage }
import ../../src/studio

pub view CustomerPanel(page: QuiltPage, today: Date) {
  if page.quilt.status is :awaiting_estimate {
    <div class="card stack">
      <h2>"Bring in your top"</h2>
      <p>
        "Once the quilter has it, she'll estimate the hours, and you'll be offered a date here."
      </p>
      <Directions/>
    </div>
  }
}

view Directions() {
  live settings = Server.studio.settings()

  if @settings is some(studio) and not studio.directions.is_blank() {
    <blockquote class="as-typed">{studio.directions}</blockquote>
  }
}
