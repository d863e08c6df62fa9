.bubble { transform-box: fill-box; transform-origin: bottom; animation: bubble 2.4s steps(6) infinite }

@keyframes bubble {
  from { scale: .2 }
  to { scale: 1.3 }
}
