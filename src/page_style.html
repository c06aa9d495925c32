<style>
  body { margin: 0 auto; max-width: 40rem; padding: 2rem 1.25rem; background: #fffaf2; color: #2d2420;
    font: 1.05rem/1.5 Georgia, serif; }
  h1 { text-align: center; font-size: 2.4rem; }
  h2 { margin-top: 2.5rem; border-bottom: 1px solid #d9c9b2; color: #8c2f1b; }
  h3 { display: flex; justify-content: space-between; gap: 1rem; margin: 1.5rem 0 0.2rem; }
  p, ul { margin: 0.2rem 0; }
  .allergy { color: #8c2f1b; font-style: italic; }
</style>
