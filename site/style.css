@import "stet/look";

/* The styles that screens share. Each view's own are beside it, in a sheet of the same name. */
@palette { color: #c2410c; gray: warm; buttons: ink }

:root {
  --radius: 8px;
  --paper: light-dark(#f5f2ec, #121110);
  --sheet: light-dark(#fff, #1d1b19);
  --rule: light-dark(#e4dfd5, #33302c);
  --direct: light-dark(#2b2926, #e9e4da);
  --knock-on: light-dark(#e8590c, #ff8438);
  --unexplained: light-dark(#9a958c, #807b73);
  --picked: color-mix(in srgb, var(--knock-on) 11%, var(--sheet));
}

body { background: var(--paper); }
h1, h2, h3, p, dl, dd, figure { margin: 0; }
h1 { font-size: 1.6rem; letter-spacing: -0.02em; }
h2 { font-size: 1.1rem; }
h3 { font-size: 0.9rem; }

/* These quote the names of places, trains, lines and files, which may be of any length. */
h2, .alert { overflow-wrap: anywhere; }

:is(h2, h3) small {
  margin-left: 0.25rem;
  font-size: 0.8rem;
  color: var(--muted-foreground);
  font-weight: 400;
}

.time { font-variant-numeric: tabular-nums; font-weight: 600; }

[data-tone="doors"] { --tone: light-dark(#e8590c, #ff8438); }
[data-tone="signal"] { --tone: light-dark(#c9253b, #ff6b7d); }
[data-tone="points"] { --tone: light-dark(#0b8a8f, #35c7cc); }
[data-tone="brakes"] { --tone: light-dark(#8d5a2b, #cf9c6b); }
[data-tone="power"] { --tone: light-dark(#b58500, #f0c030); }
[data-tone="alarm"] { --tone: light-dark(#2563d9, #6ea3ff); }
[data-tone="illness"] { --tone: light-dark(#cf3d8f, #ff85c5); }
[data-tone="crowding"] { --tone: light-dark(#7c45d1, #b490ff); }
[data-tone="obstruction"] { --tone: light-dark(#54900f, #9bd14f); }
[data-tone="crew"] { --tone: light-dark(#0c7a4d, #45cf95); }
[data-tone="other"] { --tone: light-dark(#3f5b7a, #94b0d1); }
[data-tone="unexplained"] { --tone: var(--unexplained); }

[data-part="direct"] { --tone: var(--direct); }
[data-part="knock-on"] { --tone: var(--knock-on); }
[data-part="unexplained"] { --tone: var(--unexplained); }

.screen-head { display: flex; flex-wrap: wrap; align-items: center; gap: 0.75rem 1rem; }
.screen-head hgroup { flex: 1 1 18rem; }
.screen-head hgroup p { margin-top: 0.15rem; color: var(--muted-foreground); }

.panel {
  min-width: 0;
  padding: 1rem 1.25rem;
  border: 1px solid var(--rule);
  border-radius: 12px;
  background: var(--sheet);
}

.panel.flush { padding: 0; overflow: clip; }
.panel tr { --row-background: var(--sheet); }
.panel tr:has([aria-current]) { --row-background: var(--picked); }

.panel-bar {
  display: flex;
  flex-wrap: wrap;
  align-items: center;
  justify-content: space-between;
  gap: 0.5rem 1rem;
  padding: 0.85rem 1rem 0.5rem;
}

.panel-foot { padding: 0.6rem 1rem; }

.report {
  display: grid;
  grid-template-columns: minmax(0, 1fr) clamp(22rem, 31%, 28rem);
  gap: 1rem;
  align-items: start;
}

.detail {
  display: grid;
  grid-template-columns: minmax(0, 1fr);
  gap: 1rem;
  scroll-margin-top: 4rem;
}

.finding { padding-left: 1rem; border-left: 3px solid var(--knock-on); }
.finding small { color: var(--primary-text); font-weight: 600; }
.finding p { color: var(--muted-foreground); }

.overview {
  display: grid;
  grid-template-columns: repeat(auto-fit, minmax(min(29rem, 100%), 1fr));
  gap: 1rem 3rem;
}

.chart-foot {
  display: flex;
  justify-content: space-between;
  gap: 1rem;
  margin-top: 0.2rem;
  color: var(--muted-foreground);
  font-size: 0.75rem;
}

.split-bar { display: flex; gap: 1px; height: 0.6rem; border-radius: 3px; overflow: hidden; }
.split-bar > i { flex-basis: 0; background: var(--tone); }

@media (min-width: 40.01rem) {
  .flush :is(th, td):first-child { padding-left: 1rem; }
  .flush :is(th, td):last-child { padding-right: 1rem; }
}

@media (max-width: 70rem) {
  .report { grid-template-columns: minmax(0, 1fr); }
}

@media (max-width: 40rem) {
  h1 { font-size: 1.3rem; }
  .panel { padding: 0.85rem; }
  .report .flush { padding-inline: 0.85rem; }
  .panel-bar, .panel-foot { padding-inline: 0; }
}
