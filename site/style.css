@import "stet/look";
@import "./styles/layout.css";
@import "./styles/gate.css";
@import "./styles/notes.css";
@import "./styles/dialogs.css";

@palette { color: #35684a; gray: warm }

:root {
  --font-heading: "Iowan Old Style", "Palatino Linotype", Palatino, Georgia, serif;
  --radius: 10px;
  --font-size: 15px;
  --paper: light-dark(#f6f0e2, #191c18);
  --sheet: light-dark(#fffcf4, #232722);
  --rule: light-dark(#e2d8c0, #383d35);
}
