import ../rules/network { Line }

// A line drawn straight, as it is above a carriage's doors. `mark` draws each station's stop.
pub view StripMap(line: Line, mark: view(Text)) {
  <div class="strip" style.--line={line.color.css}>
    <h3>{line.name}</h3>
    <ol>
      for i, station in line.stations key i {
        <li><span class="stop">mark(station)</span><span class="station">{station}</span></li>
      }
    </ol>
  </div>
}
