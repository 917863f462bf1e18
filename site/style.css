@import "stet/look";
@import "./styles/frame.css";
@import "./styles/board.css";
@import "./styles/prices.css";
@import "./styles/findings.css";
@import "./styles/forms.css";
@import "./styles/price_check.css";
@import "./styles/rules.css";

@palette { color: #0b6b5d }
