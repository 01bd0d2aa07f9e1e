<style>
  body { font: 16px/1.5 system-ui, sans-serif; color: #1c1c1c; max-width: 75rem; margin: 2rem auto; padding: 0 1rem; }
  section { border-top: 1px solid #ccc; margin-top: 2rem; }
  h2 small { font-weight: normal; color: #555; }
  .columns { display: flex; flex-wrap: wrap; gap: 2rem; align-items: flex-start; }
  .page { position: relative; flex: 3 1 24rem; border: 1px solid #999; }
  .page img { display: block; width: 100%; height: auto; }
  .page svg { position: absolute; inset: 0; width: 100%; height: 100%; overflow: visible; }
  .notes { flex: 2 1 18rem; }
  li { margin-bottom: 0.6rem; }
  rect { fill: none; stroke: currentColor; stroke-width: 2px; vector-effect: non-scaling-stroke; }
  text { fill: white; font-weight: bold; text-anchor: middle; }
  .safe { color: #0a7d38; }
  .replaced { color: #c75000; }
  .look { color: #d0002a; }
  .kept { color: #1a5fb4; stroke-dasharray: 6 4; }
</style>
