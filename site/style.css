@import "stet/look";
@import "./styles/layout.css";
@import "./styles/gate.css";
@import "./styles/notes.css";
@import "./styles/dialogs.css";

@palette { color: #35684a; gray: warm }

:root {
  --font-heading: "Iowan Old Style", "Palatino Linotype", Palatino, Georgia, serif;
  --radius: 10px;
  --font-size: 15px;
  --paper: light-dark(#f6f0e2, #191c18);
  --sheet: light-dark(#fffcf4, #232722);
  --rule: light-dark(#e2d8c0, #383d35);
}

h2 { font-family: var(--font-heading) }

/* The look's gray buttons get lost on tinted paper. */
:is(.masthead, .verdict, .tray, .finish, .sizes) :is(button, .button):not(.primary, .ghost, .link, .segmented *) {
  background: var(--sheet);
  box-shadow: inset 0 0 0 1px color-mix(in srgb, var(--foreground) 20%, transparent);

  &:hover:not(:disabled) { background: var(--rule) }
}
