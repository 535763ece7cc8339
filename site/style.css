@import "stet/look";
@import "./styles/colors.css";
@import "./styles/frame.css";
@import "./styles/setup.css";
@import "./styles/summary.css";
@import "./styles/outline.css";
@import "./styles/inspector.css";
@import "./styles/map.css";
@import "./styles/results.css";
@import "./styles/poll.css";
@import "./styles/narrow.css";
@import "./styles/print.css";

@palette { color: #1f3f6e; gray: warm }
