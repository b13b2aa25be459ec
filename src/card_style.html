<style>
  body { font: 15px/1.4 system-ui, sans-serif; color: #111; max-width: 46rem; margin: 2rem auto; padding: 0 1rem; }
  h1 { margin-bottom: 0; }
  h2 { margin: 2rem 0 0; color: #0038a8; border-bottom: 2px solid; }
  section { break-inside: avoid; }
  table { width: 100%; margin: 0.75rem 0; border-collapse: collapse; font-variant-numeric: tabular-nums; }
  th, td { padding: 0.3rem 0.5rem; text-align: right; border-bottom: 1px solid #ddd; }
  th, .small, footer { font-size: 13px; color: #555; }
  .slip th { text-align: left; }
  .expiry { padding: 0.5rem 0.75rem; border: 2px solid #ce1126; font-weight: bold; }
  footer { margin-top: 2rem; }
</style>
