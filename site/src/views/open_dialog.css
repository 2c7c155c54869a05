dialog { width: 36rem; }
h2, p, pre { margin: 0; }
pre { font-size: 0.85rem; }
.drop { justify-content: center; padding: 1.25rem; border: 1px dashed var(--input); border-radius: 10px; }
p { overflow-wrap: anywhere; }
.second-round { align-self: start; justify-self: start; }
