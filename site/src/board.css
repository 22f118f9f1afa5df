#board {
  display: block;
  width: 100%;
  border-radius: 18px;
  box-shadow: 0 0 0 1px #ffffff18, 0 18px 50px #0008;
  user-select: none;
  touch-action: none;
  -webkit-tap-highlight-color: transparent;
}

.holding { cursor: grabbing }
