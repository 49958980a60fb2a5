.swatch { display: inline-block; width: 2rem; height: 0.7rem; margin-right: 0.5rem; }
.red { border-radius: 1rem; background: #ff2d4f; }
.dashed { height: 0.4rem; border-top: 3px dashed white; }
.objection { color: #ffe2a8; }
.closing { display: flex; flex-wrap: wrap; align-items: center; gap: 0 1rem; margin-bottom: 0.3rem; }
