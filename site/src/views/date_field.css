.date-field { position: relative; }

small {
  position: absolute;
  z-index: 5;
  bottom: 100%;
  width: 13rem;
  padding: 0.3rem 0.5rem;
  border-radius: 6px;
  background: #4a1d1d;
  color: #ffd9d4;
}
