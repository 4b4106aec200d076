// Its main thread pauses, while a second one sleeps for a millisecond and then calls exec on this
// same program. So it keeps its number and never exits, though its main thread keeps being replaced.
#include <pthread.h>
#include <unistd.h>

static void *exec_again(void *arguments) {
  usleep(1000);
  execv(((char **)arguments)[0], arguments);
  _exit(1);
}

int main(int count, char **arguments) {
  pthread_t thread;
  if (pthread_create(&thread, NULL, exec_again, arguments) != 0) return 1;
  for (;;) pause();
}
