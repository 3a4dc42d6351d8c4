<style>
text { font: 11px Helvetica, Arial, "Liberation Sans", sans-serif; fill: #1d232b; }
.title { font-size: 24px; font-weight: bold; }
.summary { font-size: 14px; }
.heading { font-size: 13px; font-weight: bold; }
.name { font-family: Menlo, Consolas, "DejaVu Sans Mono", monospace; white-space: pre; }
.quiet { fill: #626b77; }
.alert { fill: #a8182b; font-weight: bold; }
</style>
