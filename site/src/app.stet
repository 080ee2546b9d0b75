// A drought model that shows a rancher what each further week of waiting costs.
import icons { Icon }
import ./store
import ./views/axis { Axis }
import ./views/charts { SeasonCharts }

view Page() {
  <div class="app">
    <header class="masthead">
      <h1><Icon name={icons.cloud_sun_rain}/>"Waiting for Rain"</h1>
      <p>{store.ranch.name}</p>
    </header>
    <main>
      <section class="charts" aria-label="The season" style.--weeks={store.ranch.weeks}>
        <Axis/>
        <SeasonCharts/>
      </section>
    </main>
  </div>
}
