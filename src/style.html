<style>
  @page { margin: 10mm; }
  @page wide { size: landscape; }
  * { box-sizing: border-box; -webkit-print-color-adjust: exact; print-color-adjust: exact; }
  body { margin: 0; color: #44362b; background: #fff; font: 11pt/1.35 "Trebuchet MS", Verdana, sans-serif; }
  section { max-width: 190mm; margin: 0 auto; }
  section + section { break-before: page; }
  @media screen { section { margin: 10mm auto 20mm; } }
  header { display: flex; align-items: center; gap: 5mm; margin-bottom: 4mm; }
  header svg { width: 20mm; height: 20mm; }
  header p { margin: 0; font-size: 13pt; }
  h1 { margin: 0; font-size: 22pt; }
  svg { flex: none; width: 9mm; height: 9mm; vertical-align: middle; }
  table { width: 100%; border-collapse: collapse; }
  tr { break-inside: avoid; }
  th, td { padding: 1mm 2mm; border: 1px solid #b9a893; text-align: left; }
  thead th { background: #ffe3ad; }
  small { display: block; font-size: 9pt; font-weight: normal; }
  .job { display: flex; align-items: center; gap: 2mm; }
  .tick { display: inline-block; width: 4mm; height: 4mm; border: 1.5px solid; border-radius: 50%; background: #fff; vertical-align: middle; }
  .uncovered { color: #a51d12; font-weight: bold; }

  .chart { page: wide; max-width: 277mm; }
  .chart table { table-layout: fixed; }
  .chart th:first-child { width: 52mm; }
  .chart td, .chart thead th { padding: 1mm; text-align: center; overflow-wrap: break-word; }
  .chart tbody td { height: 20mm; font-size: 14pt; font-weight: bold; }
  .chart .job svg { width: 17mm; height: 17mm; }
  .chart .tick { display: block; width: 6mm; height: 6mm; margin: 1mm auto 0; }
  .chart tbody .closed { background: #eef3f8; font-size: 10pt; }
  .chart tfoot { background: #fff6e6; font-size: 10pt; }

  h2 { margin: 4mm 0 1mm; font-size: 13pt; break-after: avoid; }
  .letter { font-size: 10pt; }
  .letter p { margin: 1.5mm 0; }
  .dates { padding: 1mm 4mm; border: 2px solid #eaa24f; border-radius: 3mm; background: #fff6e6; }
  .checklist td, .checklist thead th { text-align: center; }
  .checklist tbody th { white-space: nowrap; }
</style>
