@import "stet/look";

@palette { color: #a3481f; gray: warm }

.mat { display: block; width: 100%; height: 100dvh; touch-action: none; background: #2f625c }
