// Tests the built library from C: at a real contest's size and far beyond it, on line noise, and
// from several threads. It prints how long the large calls take.
#include <pthread.h>
#include <signal.h>
#include <stdio.h>
#include <stdlib.h>
#include <string.h>
#include <sys/resource.h>
#include <sys/wait.h>
#include <time.h>
#include <unistd.h>

#include "contest.h"

#define EXPECT(condition) \
  do { \
    if (!(condition)) { \
      fprintf(stderr, "%s:%d: failed: %s\n", __FILE__, __LINE__, #condition); \
      exit(1); \
    } \
  } while (0)

enum { REGIONS = 340, FULL_CALLS_PER_REGION = 100, BANDS = 6, CALL_ROOM = 16, COUNTIES = 100000 };

static const char rules[] =
  "band a 1000 1500\nband b 2000 2500\nband c 3000 3500\n"
  "band d 4000 4500\nband e 5000 5500\nband f 6000 6500\n"
  "modes cw\nlimit 1 per band\n"
  "points 0 if same region\npoints 1 if same continent\npoints 3\n"
  "multiplier region per band\nmultiplier cq-zone per band\n";

static contest_Bytes bytes(const char *text) { return (contest_Bytes){(const uint8_t *)text, strlen(text)}; }

static double milliseconds(void) {
  struct timespec now;
  clock_gettime(CLOCK_MONOTONIC, &now);
  return now.tv_sec * 1e3 + now.tv_nsec / 1e6;
}

// Compiles a world that's about the size of the largest cty.dat. Its prefixes are AA, AB and so on.
static contest_Contest compile_world(const char *rules_text) {
  static const char *const continents[] = {"AF", "AS", "EU", "NA", "OC", "SA"};
  char *text;
  size_t size;
  FILE *file = open_memstream(&text, &size);
  EXPECT(file);
  for (int region = 0; region < REGIONS; region++) {
    char prefix[] = {'A' + region / 26, 'A' + region % 26, '\0'};
    fprintf(file, "Land %d: %d: 1: %s: 0: 0: 0: %s:\n", region, region % 40 + 1, continents[region % 6], prefix);
    for (int i = 0; i < FULL_CALLS_PER_REGION; i++) fprintf(file, " =Z%dZ%d,\n", region, i);
    fprintf(file, " %s,%s9ABC(1);\n", prefix, prefix);
  }
  fclose(file);

  double start = milliseconds();
  contest_ContestOrCompileError compiled = contest_Contest_compile(bytes(rules_text), bytes(text), bytes("AA1ME"));
  printf("compiled %zu bytes of prefixes in %.1f ms\n", size, milliseconds() - start);
  free(text);
  EXPECT(compiled.kind == contest_ContestOrCompileError_ok);
  return compiled.ok;
}

// Adds to the rules that Europe sends one of many counties, as C7 or K7, and the rest a CQ zone.
static contest_Contest compile_world_with_exchanges(void) {
  char *text;
  size_t size;
  FILE *file = open_memstream(&text, &size);
  EXPECT(file);
  fprintf(file, "%sexchange county if continent EU\nexchange cq-zone\nmultiplier county per band\n", rules);
  for (int county = 0; county < COUNTIES; county++) fprintf(file, "list county C%d=K%d\n", county, county);
  fclose(file);

  contest_Contest contest = compile_world(text);
  free(text);
  return contest;
}

// Makes contacts with stations that are drawn from `stations` different ones. Free the result.
static contest_Contact *random_contacts(size_t count, int stations) {
  contest_Contact *contacts = malloc(count * (sizeof *contacts + CALL_ROOM));
  EXPECT(contacts);
  for (size_t i = 0; i < count; i++) {
    char *call = (char *)(contacts + count) + i * CALL_ROOM;
    int station = rand() % stations, region = station % REGIONS;
    snprintf(call, CALL_ROOM, "%c%c%dX", 'A' + region / 26, 'A' + region % 26, station / REGIONS);
    contacts[i] = (contest_Contact){
      .call = bytes(call), .hertz = (rand() % BANDS + 1) * 1000000, .mode = contest_Mode_cw};
  }
  return contacts;
}

// Makes contacts of which a third send a county, a third a zone and a third nothing. Free the result.
static contest_Contact *random_contacts_with_exchanges(size_t count, int stations) {
  static char counties[COUNTIES][8], zones[40][4];
  for (int i = 0; i < COUNTIES; i++) snprintf(counties[i], sizeof *counties, "k%d", i);
  for (int i = 0; i < 40; i++) snprintf(zones[i], sizeof *zones, "%02d", i + 1);

  contest_Contact *contacts = random_contacts(count, stations);
  for (size_t i = 0; i < count; i++) {
    if (i % 3 == 0) contacts[i].exchange = bytes(counties[rand() % COUNTIES]);
    if (i % 3 == 1) contacts[i].exchange = bytes(zones[rand() % 40]);
  }
  return contacts;
}

static contest_Ranking rank(const contest_Contest *contest, const contest_Contact *log, size_t log_size,
                            const contest_Contact *announced, size_t announced_size) {
  contest_RankingOrTooLarge ranked = contest_Contest_rank(
    contest, (contest_ContactSlice){log, log_size}, (contest_ContactSlice){announced, announced_size});
  EXPECT(ranked.kind == contest_RankingOrTooLarge_ok);
  return ranked.ok;
}

static contest_CheckedLog check(const contest_Contest *contest, const contest_Contact *log, size_t size) {
  contest_CheckedLogOrTooLarge checked = contest_Contest_check(contest, (contest_ContactSlice){log, size});
  EXPECT(checked.kind == contest_CheckedLogOrTooLarge_ok && checked.ok.lines.size == size);
  return checked.ok;
}

static int64_t total(const contest_Contest *contest, const contest_Contact *log, size_t size) {
  contest_ScoreOrTooLarge score = contest_Contest_score(contest, (contest_ContactSlice){log, size});
  EXPECT(score.kind == contest_ScoreOrTooLarge_ok);
  return score.ok.total;
}

// Logs a station from each place in the ranking in turn, and checks what it was said to be worth.
static void test_predictions_come_true(const contest_Contest *contest) {
  enum { ROUNDS = 1000, ANNOUNCED = 20 };
  contest_Contact log[ROUNDS], *heard = random_contacts(ROUNDS * ANNOUNCED, 1000);
  int repeats = 0;
  for (size_t size = 0; size < ROUNDS; size++) {
    const contest_Contact *announced = heard + size * ANNOUNCED;
    contest_Ranking ranking = rank(contest, log, size, announced, ANNOUNCED);
    contest_Prospect chosen = ranking.prospects.data[size % ANNOUNCED];
    log[size] = announced[chosen.index];
    EXPECT(total(contest, log, size + 1) == ranking.score.total + chosen.gain.value);
    repeats += chosen.verdict == contest_Verdict_repeat;
    contest_drop_Ranking(&ranking);
  }
  EXPECT(repeats > 0);
  free(heard);
}

static void test_noise_earns_nothing(const contest_Contest *contest) {
  enum { LONG = 10 << 20 };
  char *letters = calloc(LONG + 1, 1);
  EXPECT(letters);
  memset(letters, 'Z', LONG);
  letters[0] = '9';
  contest_Contact noise[] = {
    {.call = {NULL, 0}, .hertz = 1000000},
    {.call = bytes("AB1\xff\xfe"), .hertz = 1000000},
    {.call = {(const uint8_t *)"AB1\0X", 5}, .hertz = 1000000},
    {.call = bytes("AB1X"), .hertz = INT64_MIN},
    {.call = bytes(letters), .hertz = 1000000},
    {.call = bytes(letters + 1), .hertz = 1000000},
  };
  const contest_Verdict verdicts[] = {
    contest_Verdict_bad_call, contest_Verdict_bad_call, contest_Verdict_bad_call,
    contest_Verdict_out_of_band, contest_Verdict_unknown_region, contest_Verdict_bad_call,
  };

  contest_Ranking ranking = rank(contest, noise, 6, noise, 6);
  EXPECT(ranking.score.contacts == 0 && ranking.prospects.size == 6);
  for (int i = 0; i < 6; i++) EXPECT(ranking.prospects.data[i].verdict == verdicts[i]);
  contest_drop_Ranking(&ranking);
  free(letters);

  contest_ContestOrCompileError compiled = contest_Contest_compile(bytes(rules), bytes("\n\xff"), bytes("K1A"));
  EXPECT(compiled.kind == contest_ContestOrCompileError_failed);
  EXPECT(compiled.failed.source == contest_Source_prefixes && compiled.failed.line == 2);
  contest_drop_CompileError(&compiled.failed);
}

static bool is_located(const contest_Contest *contest, const char *call, const char *region, const char *main_prefix,
                       contest_Continent continent, int cq_zone) {
  contest_LocationOrNone found = contest_Contest_locate(contest, bytes(call));
  contest_Location at = found.value;
  return found.is_some && at.continent == continent && at.cq_zone == cq_zone && at.itu_zone == 1
    && at.region.size == strlen(region) && memcmp(at.region.data, region, at.region.size) == 0
    && at.main_prefix.size == 2 && memcmp(at.main_prefix.data, main_prefix, 2) == 0;
}

// The file's text has been freed by now, so the names have to be the contest's own.
static void test_locations(const contest_Contest *contest) {
  EXPECT(is_located(contest, "ac9ab", "Land 2", "AC", contest_Continent_europe, 3));
  EXPECT(is_located(contest, "AC9ABCD", "Land 2", "AC", contest_Continent_europe, 1));
  EXPECT(is_located(contest, "Z339Z99", "Land 339", "NB", contest_Continent_north_america, 20));
  EXPECT(!contest_Contest_locate(contest, bytes("Z339Z99A")).is_some);
  EXPECT(!contest_Contest_locate(contest, (contest_Bytes){NULL, 0}).is_some);
}

static void test_too_large_a_score_is_refused(void) {
  contest_ContestOrCompileError compiled = contest_Contest_compile(
    bytes("band a 1000 1500\nmodes cw\nlimit 1 per band\npoints 9223372036854775807"),
    bytes("Land: 1: 1: EU: 0: 0: 0: K: K;"), bytes("K1ME"));
  EXPECT(compiled.kind == contest_ContestOrCompileError_ok);

  contest_Contact log[] = {{.call = bytes("K1A"), .hertz = 1000000}, {.call = bytes("K1B"), .hertz = 1000000}};
  contest_ContactSlice first = {log, 1}, both = {log, 2};
  EXPECT(total(&compiled.ok, log, 1) == INT64_MAX);
  EXPECT(contest_Contest_score(&compiled.ok, both).kind == contest_ScoreOrTooLarge_failed);
  EXPECT(contest_Contest_rank(&compiled.ok, first, both).kind == contest_RankingOrTooLarge_failed);
  EXPECT(contest_Contest_check(&compiled.ok, both).kind == contest_CheckedLogOrTooLarge_failed);
  contest_drop_Contest(&compiled.ok);
}

// A mode that isn't one of the constants is the caller's bug, and mustn't be scored as some other.
static void test_a_bad_mode_ends_the_process(const contest_Contest *contest) {
  fflush(stdout);
  pid_t child = fork();
  EXPECT(child >= 0);
  if (child == 0) {
    setrlimit(RLIMIT_CORE, &(struct rlimit){0, 0});
    close(STDERR_FILENO);
    total(contest, &(contest_Contact){.call = bytes("AB1X"), .hertz = 1000000, .mode = contest_Mode_digital + 1}, 1);
    _exit(0);
  }

  int status;
  EXPECT(waitpid(child, &status, 0) == child);
  EXPECT(WIFSIGNALED(status) && WTERMSIG(status) == SIGABRT);
}

typedef struct { const contest_Contest *contest; contest_Contact *log; size_t size; int64_t total; } Job;

static void *call_repeatedly(void *argument) {
  const Job *job = argument;
  for (int i = 0; i < 50; i++) {
    EXPECT(total(job->contest, job->log, job->size) == job->total);
    contest_Ranking ranking = rank(job->contest, job->log, job->size - 1, job->log + job->size - 1, 1);
    EXPECT(ranking.score.total + ranking.prospects.data[0].gain.value == job->total);
    contest_drop_Ranking(&ranking);
    contest_CheckedLog checked = check(job->contest, job->log, job->size);
    EXPECT(checked.score.total == job->total);
    contest_drop_CheckedLog(&checked);
    test_locations(job->contest);
  }
  return NULL;
}

static void test_threads_share_a_contest(const contest_Contest *contest) {
  enum { THREADS = 4, SIZE = 2000 };
  Job jobs[THREADS];
  pthread_t threads[THREADS];
  for (int i = 0; i < THREADS; i++) {
    contest_Contact *log = random_contacts_with_exchanges(SIZE, 1000);
    jobs[i] = (Job){contest, log, SIZE, total(contest, log, SIZE)};
  }
  for (int i = 0; i < THREADS; i++) EXPECT(pthread_create(&threads[i], NULL, call_repeatedly, &jobs[i]) == 0);
  for (int i = 0; i < THREADS; i++) {
    EXPECT(pthread_join(threads[i], NULL) == 0);
    free(jobs[i].log);
  }
}

static void test_size(const contest_Contest *contest, size_t log_size, size_t announced_size) {
  contest_Contact *log = random_contacts(log_size + 1, log_size);
  contest_Contact *announced = random_contacts(announced_size, log_size);

  double start = milliseconds();
  contest_Ranking ranking = rank(contest, log, log_size, announced, announced_size);
  printf("ranked %zu stations against %zu contacts in %.1f ms\n", announced_size, log_size, milliseconds() - start);

  const contest_Prospect *prospects = ranking.prospects.data;
  EXPECT(ranking.prospects.size == announced_size);
  bool *is_ranked = calloc(announced_size, sizeof *is_ranked);
  EXPECT(is_ranked);
  for (size_t i = 0; i < announced_size; i++) {
    EXPECT((size_t)prospects[i].index < announced_size && !is_ranked[prospects[i].index]);
    is_ranked[prospects[i].index] = true;
    if (i == 0) continue;
    EXPECT(prospects[i - 1].gain.value >= prospects[i].gain.value);
    EXPECT(prospects[i - 1].gain.value > prospects[i].gain.value || prospects[i - 1].index < prospects[i].index);
  }
  free(is_ranked);

  log[log_size] = announced[prospects[0].index];
  EXPECT(prospects[0].gain.value > 0);
  EXPECT(total(contest, log, log_size + 1) == ranking.score.total + prospects[0].gain.value);

  contest_drop_Ranking(&ranking);
  free(log);
  free(announced);
}

// Announces each station of a large log again, with a tag and with its parts in the other order.
static void test_portable_size(const contest_Contest *contest, size_t size) {
  contest_Contact *log = random_contacts(size, size), *announced = random_contacts(size, size);
  for (size_t i = 0; i < size; i++) {
    char *logged = (char *)log[i].call.data, *again = (char *)announced[i].call.data;
    char abroad[] = {'A', 'A' + i % 26, '1', '\0'};
    strcat(strcat(strcat(strcpy(again, abroad), "/"), logged), "/P");
    strcat(strcat(logged, "/"), abroad);
    log[i].call = bytes(logged);
    announced[i] = (contest_Contact){.call = bytes(again), .hertz = log[i].hertz, .mode = log[i].mode};
  }

  double start = milliseconds();
  contest_Ranking ranking = rank(contest, log, size, announced, size);
  printf("ranked %zu portable stations against as many in %.1f ms\n", size, milliseconds() - start);

  EXPECT(ranking.prospects.size == size);
  for (size_t i = 0; i < size; i++) EXPECT(ranking.prospects.data[i].verdict == contest_Verdict_repeat);
  contest_drop_Ranking(&ranking);
  free(log);
  free(announced);
}

// Returns the verdict on AB1X followed by a million copies of `part`.
static contest_Verdict verdict_on_many_parts(const contest_Contest *contest, const char *part) {
  enum { PARTS = 1000000 };
  char *call = malloc(sizeof "AB1X" + PARTS * strlen(part));
  EXPECT(call);
  char *end = stpcpy(call, "AB1X");
  for (int i = 0; i < PARTS; i++) end = stpcpy(end, part);

  contest_Contact logged = {.call = bytes("AB1X"), .hertz = 1000000}, announced = {.call = bytes(call), .hertz = 1000000};
  contest_Ranking ranking = rank(contest, &logged, 1, &announced, 1);
  contest_Verdict verdict = ranking.prospects.data[0].verdict;
  contest_drop_Ranking(&ranking);
  free(call);
  return verdict;
}

static void test_many_parts(const contest_Contest *contest) {
  EXPECT(verdict_on_many_parts(contest, "/P") == contest_Verdict_repeat);
  EXPECT(verdict_on_many_parts(contest, "/MM/AM") == contest_Verdict_unknown_region);
  EXPECT(verdict_on_many_parts(contest, "/") == contest_Verdict_bad_call);
}

static bool shows(contest_Prospect prospect, const char *text, bool is_remembered) {
  contest_ShownExchange shown = prospect.exchange.value;
  return prospect.exchange.is_some && shown.is_remembered == is_remembered
    && shown.text.size == strlen(text) && memcmp(shown.text.data, text, shown.text.size) == 0;
}

static void test_noisy_exchanges(const contest_Contest *contest) {
  enum { LONG = 10 << 20, LINES = 8 };
  char *zeros = calloc(LONG + 1, 1);
  EXPECT(zeros);
  memset(zeros, '0', LONG);
  zeros[LONG - 1] = '7';
  contest_Contact log[LINES] = {
    {.call = bytes("AC1X"), .hertz = 1000000, .exchange = bytes("C7\xff")},
    {.call = bytes("AC1X"), .hertz = 1000000, .exchange = {(const uint8_t *)"C7\0", 3}},
    {.call = bytes("AC1X"), .hertz = 1000000, .exchange = bytes(zeros)},
    {.call = bytes("AB1X"), .hertz = 1000000, .exchange = bytes("C7")},
    {.call = bytes("AB1X"), .hertz = 1000000, .exchange = bytes(zeros)},
    {.call = bytes("AC1X"), .hertz = 1000000, .exchange = bytes(" k7\r\n")},
    {.call = bytes("AB1X"), .hertz = 2000000, .exchange = {NULL, 0}},
    {.call = bytes("AC1X"), .hertz = 2000000, .exchange = bytes(" ")},
  };

  contest_CheckedLog checked = check(contest, log, LINES);
  free(zeros);
  const contest_Prospect *lines = checked.lines.data;
  for (int i = 0; i < 4; i++) EXPECT(lines[i].verdict == contest_Verdict_bad_exchange && !lines[i].exchange.is_some);
  EXPECT(shows(lines[4], "7", false) && shows(lines[5], "C7", false));
  EXPECT(shows(lines[6], "7", true) && shows(lines[7], "C7", true));
  contest_drop_CheckedLog(&checked);
}

static void test_checked_size(const contest_Contest *contest, size_t size) {
  contest_Contact *log = random_contacts_with_exchanges(size, size / 3);

  double start = milliseconds();
  contest_CheckedLog checked = check(contest, log, size);
  double middle = milliseconds();
  contest_Ranking ranking = rank(contest, NULL, 0, log, size);
  printf("checked %zu contacts in %.1f ms, and ranked them in %.1f ms\n", size, middle - start, milliseconds() - middle);
  contest_drop_Ranking(&ranking);

  int64_t sum = 0;
  size_t remembered = 0, missing = 0;
  for (size_t i = 0; i < size; i++) {
    contest_Prospect line = checked.lines.data[i];
    EXPECT((size_t)line.index == i);
    sum += line.gain.value;
    remembered += line.exchange.is_some && line.exchange.value.is_remembered;

    // Under these rules, every station owes an exchange.
    bool is_scored = line.verdict == contest_Verdict_counts || line.verdict == contest_Verdict_repeat;
    EXPECT(line.is_exchange_missing == (is_scored && !line.exchange.is_some));
    missing += line.is_exchange_missing;
  }
  EXPECT(remembered > 0 && missing > 0 && sum == checked.score.total && sum == total(contest, log, size));

  ranking = rank(contest, log, size - 1, log + size - 1, 1);
  contest_Prospect ranked = ranking.prospects.data[0], last = checked.lines.data[size - 1];
  EXPECT(ranked.verdict == last.verdict && ranked.gain.value == last.gain.value);
  contest_drop_Ranking(&ranking);
  contest_drop_CheckedLog(&checked);
  free(log);
}

// Expects that a factor of 99.99 has changed nothing but the total and the values.
static void expect_only_scaled(contest_Score plain, contest_Score scaled, const contest_Prospect *plain_lines,
                               const contest_Prospect *scaled_lines, size_t size) {
  EXPECT(scaled.total == plain.total * 9999 / 100);
  EXPECT(scaled.contacts == plain.contacts && scaled.points == plain.points && scaled.multipliers == plain.multipliers);
  for (size_t i = 0; i < size; i++) {
    contest_Prospect a = plain_lines[i], b = scaled_lines[i];
    EXPECT(a.index == b.index && a.verdict == b.verdict);
    EXPECT(a.gain.points == b.gain.points && a.gain.multipliers == b.gain.multipliers);
  }
}

static void test_factor_size(const contest_Contest *contest, size_t size) {
  char text[sizeof rules + sizeof "factor 99.99"];
  contest_Contest scaled = compile_world(strcat(strcpy(text, rules), "factor 99.99"));
  contest_Contact *log = random_contacts(size, size), *announced = random_contacts(size, size);

  double start = milliseconds();
  contest_CheckedLog checked = check(&scaled, log, size);
  double middle = milliseconds();
  contest_Ranking ranking = rank(&scaled, log, size, announced, size);
  printf("under a factor, checked %zu contacts in %.1f ms, and ranked as many in %.1f ms\n", size, middle - start,
         milliseconds() - middle);

  contest_CheckedLog plain_checked = check(contest, log, size);
  contest_Ranking plain_ranking = rank(contest, log, size, announced, size);
  expect_only_scaled(plain_checked.score, checked.score, plain_checked.lines.data, checked.lines.data, size);
  expect_only_scaled(plain_ranking.score, ranking.score, plain_ranking.prospects.data, ranking.prospects.data, size);

  int64_t plain_sum = 0, sum = 0;
  for (size_t i = 0; i < size; i++) {
    plain_sum += plain_checked.lines.data[i].gain.value;
    sum += checked.lines.data[i].gain.value;
    EXPECT(sum == plain_sum * 9999 / 100);

    int64_t plain_after = plain_ranking.score.total + plain_ranking.prospects.data[i].gain.value;
    EXPECT(ranking.score.total + ranking.prospects.data[i].gain.value == plain_after * 9999 / 100);
  }

  contest_drop_CheckedLog(&checked);
  contest_drop_CheckedLog(&plain_checked);
  contest_drop_Ranking(&ranking);
  contest_drop_Ranking(&plain_ranking);
  contest_drop_Contest(&scaled);
  free(log);
  free(announced);
}

int main(void) {
  contest_Contest contest = compile_world(rules);
  test_predictions_come_true(&contest);
  test_noise_earns_nothing(&contest);
  test_many_parts(&contest);
  test_locations(&contest);
  test_too_large_a_score_is_refused();
  test_a_bad_mode_ends_the_process(&contest);
  test_threads_share_a_contest(&contest);
  test_size(&contest, 20000, 5000);
  test_size(&contest, 1000000, 1000000);
  test_portable_size(&contest, 1000000);
  test_factor_size(&contest, 1000000);
  contest_drop_Contest(&contest);

  contest = compile_world_with_exchanges();
  test_noisy_exchanges(&contest);
  test_threads_share_a_contest(&contest);
  test_checked_size(&contest, 20000);
  test_checked_size(&contest, 1000000);
  contest_drop_Contest(&contest);
}
