.stage {
  grid-area: stage;
  display: flex;
  justify-content: center;
  overflow: hidden;
  background: linear-gradient(#0e1730, #1b2a52 45%, #4b416e 78%, #a4636a 96%);
}
