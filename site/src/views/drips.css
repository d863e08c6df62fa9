.drip { animation: drip 1.1s ease-in infinite }
:global(.thumbnail) .drip { display: none }

@keyframes drip {
  70% { opacity: 1 }
  to { translate: 0 46px; opacity: 0 }
}
