.help { width: 40rem; max-width: 96vw; font-size: 0.92rem }
h2 { outline: none; font-size: 1.6rem }
ol { display: grid; gap: 0.3rem; margin-top: 0.75rem; padding-inline-start: 1.25rem }
li { margin: 0 }
details p { margin-top: 0.75rem }

figure { margin-inline: 0; padding: 0.75rem; border-radius: 10px; background: var(--well) }
figure ul { display: flex; flex-wrap: wrap; justify-content: space-around; gap: 0.5rem 0.25rem }
figure li { display: grid; justify-items: center; font-size: clamp(0.65rem, 2.6vw, 0.85rem); line-height: 1.3 }
figcaption { margin-top: 0.5rem; color: var(--muted-foreground); font-size: 0.8rem }
.picture { margin-bottom: 0.3rem; font-size: min(2.8rem, 7vw) }

footer { display: flex; justify-content: space-between }
