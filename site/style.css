@import "stet/look";
@import "./styles/page.css";
@import "./styles/stage.css";
@import "./styles/panels.css";
@import "./styles/reading.css";
@import "./styles/small-screens.css";

@palette { color: #f5b921; gray: neutral }
