import ./rules/look { Look }
import ./views/stroke { Stroke }

view Page() {
  <main class="flow">
    <h1>"Tuning Ink to Paper"</h1>
    <div class="columns">
      for look in Look.all {
        <figure><Stroke look={look}/><figcaption>{look.name}</figcaption></figure>
      }
    </div>
  </main>
}
