/* The slider is drawn as a scroll bar, whose thumb is as wide as the part that's shown. */
input { height: 12px; min-height: 0; margin: 0; background: none; appearance: none; cursor: grab }
input::-webkit-slider-runnable-track { height: 10px; background: none }
input::-moz-range-track, input::-moz-range-progress { background: none }

input::-webkit-slider-thumb {
  width: max(var(--thumb-width), 2rem);
  height: 10px;
  margin: 0;
  border: 0;
  border-radius: 5px;
  background: #566378;
  box-shadow: none;
  appearance: none;
}

input::-moz-range-thumb {
  width: max(var(--thumb-width), 2rem);
  height: 10px;
  border: 0;
  border-radius: 5px;
  background: #566378;
}
