@import "stet/look";
@import "./picture.css";

@palette { color: #c8452f; gray: warm }

body { background: #f4eedd }
