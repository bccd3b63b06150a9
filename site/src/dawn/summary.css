header { display: flex; flex-wrap: wrap; gap: 10px 24px; align-items: end; justify-content: space-between }
.story { flex: 1 1 520px }
.eyebrow { color: #39425c }
h1 { font-size: clamp(1.8rem, 4vw, 2.8rem); line-height: 1.15; outline: none; scroll-margin-top: 80px }
.comparison { max-width: 46rem; margin-top: 6px; font: 1.15rem/1.35 var(--serif) }

.shares { display: flex; width: 100%; height: 12px; margin-top: 4px; overflow: hidden; border-radius: 6px }
.shares span { background: var(--tone) }

.totals { display: flex; flex-wrap: wrap; gap: 2px 24px; padding: 0; list-style: none }
.totals li { margin: 0 }
