// The readings that the player steers by.
import browser
import ./picture/forecast
import ./rules/advice
import ./rules/sugar { total_grains }
import ./stove

fn animate(canvas: HTMLCanvasElement) {
  pen = canvas.get_context("2d") else return
  loop {
    _ = await Window.next_frame()
    forecast.draw_forecast(pen, stove.motion.seconds, stove.batch.balance())
  }
}

pub view Thermometer() {
  live zone = stove.batch.zone()

  <div class="reading">
    <strong class="zone" data-zone={@zone.name}>
      "{stove.batch.temperature().to_fixed(0)} °C, {@zone.name}"
    </strong>
    <label class="string-heat">
      <span>"String heat"</span>
      <meter low="0.6" high="0.95" optimum="0" value={stove.batch.string_heat_share()}></meter>
    </label>
  </div>
  <canvas
    class="forecast"
    role="img"
    aria-label="The temperature to come"
    on.mount={await animate(element)}
  ></canvas>
  <p class="advice" class.urgent={stove.batch.should_lift()} role="status">
    {advice.advice_on(stove.batch, is_filled: stove.is_filled)}
  </p>
}

pub view Ledger() {
  live dissolved = stove.batch.sugar.dissolved
  live on_string = stove.batch.sugar.on_string()
  live fallen = stove.batch.sugar.fallen

  <section class="ledger" aria-label="Where the sugar is">
    <h2>"Always {total_grains.with_commas()} grains of sugar"</h2>
    <div class="shares" aria-hidden="true">
      <i class="in-syrup" style.flex-grow={@dissolved}></i>
      <i class="on-string" style.flex-grow={@on_string}></i>
      <i class="at-bottom" style.flex-grow={@fallen}></i>
    </div>
    <dl>
      <div class="in-syrup">
        <dt><span>"in the "</span>"syrup"</dt><dd>{@dissolved.with_commas()}</dd>
      </div>
      <div class="on-string">
        <dt><span>"on the "</span>"string"</dt><dd>{@on_string.with_commas()}</dd>
      </div>
      <div class="at-bottom">
        <dt><span>"at the "</span>"bottom"</dt><dd>{@fallen.with_commas()}</dd>
      </div>
    </dl>
  </section>
}
