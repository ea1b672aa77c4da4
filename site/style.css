@import "stet/look";

@palette { color: #d6402b; gray: warm; buttons: ink }

#poster {
  display: block;
  width: 100%;
  cursor: crosshair;
  touch-action: none;
  user-select: none;
  -webkit-user-select: none;
}
