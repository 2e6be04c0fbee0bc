// Whether longer runs cost more metal per gear, for one type of cutter at a time.
import ../../src/trend { Verdict }
import ../../src/wear { Chart }
import ./layout { Shell }
import ./parts { VerdictBadge }
import ./wear_chart { WearChart }
import ./words

view WearScreen(of: Text = "") at "/wear" in Shell {
  live report = await Server.wear.report(of)

  <title>"Wear · Sharpenings Left"</title>
  <header>
    <hgroup>
      <h1>"Do longer runs cost more metal per gear?"</h1>
      <p>"Each type of cutter wears in its own way, so each has its own chart."</p>
    </hgroup>
  </header>
  if @report.chart is some(chart) {
    <div class="wear">
      <nav aria-label="Types of cutter">
        for listed in @report.types {
          <a
            href="/wear?of={listed.name}"
            aria-current={if listed.name == chart.type_name { "page" }}
          >
            <span>{listed.name}</span>
            <VerdictBadge verdict={listed.verdict}/>
          </a>
        }
      </nav>
      <Findings chart={chart}/>
    </div>
  } else {
    <p class="empty">"There's nothing to chart until a cutter has been used and sharpened."</p>
  }
}

view Findings(chart: Chart) {
  <article class="card stack">
    <hgroup>
      <h2>{chart.type_name}</h2>
      <p class="answer">{answer(chart.verdict)}</p>
    </hgroup>
    if chart.points.is_empty() {
      <p class="empty">"No cutter of this type has been sharpened after cutting gears."</p>
    } else {
      <WearChart chart={chart}/>
    }
    <dl class="stats bands">
      for band in chart.bands key band.shortest {
        <div>
          <dt>"Runs of {words.lengths(band)}"</dt>
          <dd>{words.microns(band.microns_per_gear)}</dd>
          <dd class="muted">"per gear, over {band.runs.with_noun("run", "runs")}"</dd>
        </div>
      }
    </dl>
  </article>
}

fn answer(verdict: Verdict) -> Text {
  (opening, compared, cost) = match verdict {
    :too_few => return "It's too soon to say. That takes a few more runs, of different lengths."
    :costs_more(it) => ("Yes", it, "{it.percent}% more metal per gear than")
    :costs_less(it) => ("No", it, "{it.percent}% less metal per gear than")
    :same(it) => ("No", it, "about as much metal per gear as")
  }

  "{opening}. Runs of {words.lengths(compared.longest)} cost {cost} runs of {words.lengths(compared.shorter)}."
}
