// The two genes that shape a plant's spirals, each as a row of nine steps.
import ../genes { Genes, Level }

pub view GeneBars(genes: Genes) {
  <dl class="genes">
    <Bar label="Bud size" level={genes.bud}/>
    <Bar label="Speed" level={genes.speed}/>
  </dl>
}

view Bar(label: Str, level: Level) {
  <dt>{label}</dt>
  <dd>
    <span class="dots" aria-hidden="true">
      for dot in 1..=9 { <i class.filled={dot <= level}></i> }
    </span>
    "{level} of 9"
  </dd>
}
