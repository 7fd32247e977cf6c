.invitation { display: grid; justify-items: center; gap: 1.5rem; width: 100%; max-width: 34rem; margin: 2rem auto; padding: 2rem 1rem; text-align: center }
ul { --portrait-size: 3.5rem; display: flex; flex-wrap: wrap; justify-content: center; gap: 1rem; margin: 0; padding: 0; list-style: none }
li { display: grid; justify-items: center; align-content: start; gap: 0.25rem; width: 6rem; margin: 0; overflow-wrap: anywhere }
