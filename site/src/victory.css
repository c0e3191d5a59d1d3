.victory {
  display: grid;
  gap: 8px;
  justify-items: center;
  margin-top: auto;
  padding: 16px;
  border: 2px dashed #dba62c;
  border-radius: 16px;
  background: #ffedb8;
  text-align: center;
}

h3 { margin: 0; color: var(--cranberry); font-size: 1.6rem; line-height: 1.1 }
.award { display: flex; font-size: 2.1rem }
p { margin: 0; font-size: 0.92rem }
button.primary { width: 100%; min-height: 46px; font-size: 1.05rem; font-weight: 700 }

@media (prefers-reduced-motion: no-preference) {
  .victory { animation: arrive 0.45s cubic-bezier(0.3, 1.5, 0.6, 1) }
}

@keyframes arrive { from { opacity: 0; scale: 0.85 } }
