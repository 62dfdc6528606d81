.leaf-card {
  display: grid;
  grid-template-columns: 6.5rem minmax(0, 1fr);
  align-items: center;
  gap: 0.8rem;
  padding-top: 0.7rem;
  border-top: 1px solid var(--border);
}

.tip { width: 100% }
header { display: flex; align-items: center }
h3 { flex: 1; margin: 0; font-size: 1rem }
p { margin: 0 0 0.2rem; font-size: 0.88rem; line-height: 1.4 }
small { display: block; line-height: 1.35 }
.follow, .pinch { margin-top: 0.4rem }
.pinch { display: grid; justify-items: start; gap: 0.2rem }
#pinched { font-weight: 600 }
