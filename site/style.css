@import "stet/look";

@palette { color: #d9a441; gray: warm }

.stage {
  display: grid;
  grid-template-columns: 1fr 1fr;
  background: #2a1418;
}

.stage canvas { width: 100% }
