@import "stet/look";

@palette { color: #2f6f6a; gray: warm }

:root {
  --font-heading: "Iowan Old Style", "Palatino Linotype", Palatino, Georgia, serif;
  --desk: light-dark(#f7f3ec, #1b1917);
  --paper: light-dark(#fffefb, #2b2825);
  --paper-back: light-dark(#f5f0e6, #24211f);
  --ink: light-dark(#2a2521, #ece6dc);
  --grid: light-dark(#cfc6b8, #4c4740);
  --shade: light-dark(#c9c1b4, #5d574f);
  --frame: light-dark(#2f7d76, #6cc2b9);
  --marker: light-dark(#7b3fc4, #c5a0f5);
  --highlight: light-dark(#ffe9a6, #5e4f1b);
  --cursor: light-dark(#b97800, #f2c14e);
  --fault: light-dark(#b3261e, #ff9c92);
  --fault-wash: light-dark(#fde4e0, #4a2421);
}
