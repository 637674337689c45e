@import "stet/look";
@import "./styles/drawing.css";

@palette { color: #b4452f; gray: warm }
